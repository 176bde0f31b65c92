// The visitor's own tree, which is saved in the browser and follows the calendar.
import json
import locale
import storage
import time { DayNumber }
import ./backup { Obstacle }
import ./order
import ./tree { Kite, Tree, visited }

const save_key = "tree"

// A slot sets text that it can't read aside here.
const unread_key = "tree.unread"

var calendar_day = read_calendar()

// Of the areas, only `:unsent` keeps the last minute's saves if the browser is killed. Earlier
// releases used `:local`, so a tree that's there is taken as the start, and is left as it was.
live earlier_store = storage.slot("tree", Tree(@calendar_day))

// Another tab may be the first to notice a new date.
live store =
  storage.slot(save_key, @earlier_store.value, area: :unsent, on.outside_change: check_calendar())

// A page that's left open shows each new day, but doesn't visit it, since nobody may be there. So
// this has the date of the last visit, and is what a save or a backup holds.
pub live last_visited = @store.value

live is_day_visited = @last_visited.today == @calendar_day

// The tree on show, which is as a visit would find it.
pub live current = if @is_day_visited {
  @last_visited
} else {
  visited(order.filled_in(@last_visited), @calendar_day)
}

pub live does_wind_need_visit = not @is_day_visited and not @current.blown.has(@calendar_day)

pub live winds_saved = @store.value.blown.size

// A tab whose save failed has a tree of its own, which mustn't replace another tab's unasked.
pub live has_wind_to_save = @store.value.is_wind_due(@calendar_day) and not @store.has_failed

// What's left once the save can't be read. A page that was already open still has its own copy.
pub table Recovery | label: Str {
  new_tree         | "a new one"
  last_copy        | "the last copy that could be"
}

pub var recovery: Recovery? = none

// This is how other tabs tell a restore from a new kite, which leaves their notice up.
live restored_at =
  storage.slot("restored_at", 0, shows_notice: false, on.outside_change: @recovery = none)

pub live latest_restore = @restored_at.value

pub fn read_calendar() -> DayNumber {
  date = locale.local_date(Clock.now()) else panic("the device's clock has no date")
  date.day_number()
}

fn check_calendar() {
  today = read_calendar()
  if today == @calendar_day { return }
  @calendar_day = today

  // A tab that was asleep may have missed another's saves.
  @store.read_again()
}

// Saves what the last visit's wind did, so that a clock that's put back can't undo it.
pub fn save_wind() {
  claim never uses Tree.fly
  claim never uses Tree.visit except [Tree.blow_if_due]

  check_calendar()
  today = @calendar_day
  if @has_wind_to_save { save((edit saved) => saved.blow_if_due(today)) }
}

pub fn visit_today() {
  claim never uses Tree.fly

  today = read_calendar()
  @calendar_day = today
  save((edit saved) => saved.visit(today))
}

// Makes a visit of the day that an open page has moved on to, unless that's over too.
pub fn visit_day_shown() {
  if not @is_day_visited and read_calendar() == @calendar_day { visit_today() }
}

// If the date has changed since the word was spelled, this only shows the new day.
pub fn fly(word: Str) {
  claim never uses Tree.fly except [Tree.fly_on]
  claim never uses Tree.visit except [Tree.fly_on]

  shown = @calendar_day
  if read_calendar() != shown { return check_calendar() }
  save((edit saved) => saved.fly_on(shown, word))
}

fn save<E>(change: pure fn(edit Tree) fails E) {
  @store.read_again()
  if @store.is_unreadable or (@store.found is none and @earlier_store.is_unreadable) {
    @recovery = if @store.value.kites.is_empty() { :new_tree } else { :last_copy }
  }

  // A wind may take the knots that show the order of the first release's kites, so that's written
  // down along with the tree's first change.
  @store.change(saved => {
    ordered = order.filled_in(saved)
    var grown = copy ordered
    grown.grow(change)
    if grown != ordered { saved = grown }
  })
}

// Puts a backup's tree in place of the visitor's, and visits it. If that fails, nothing is changed.
pub fn restore(brought: Tree, agreed: [Kite]) fails Obstacle {
  // The tree on show may have a kite that couldn't be saved, so it's judged as well as the save.
  @store.read_again()
  backup.check(brought, @current, agreed)
  today = read_calendar()
  restored = replace_save(order.filled_in(brought), today, agreed)

  // After a save that failed, the slot takes nothing from storage until it has saved again.
  if @store.has_failed { @store.set(restored) } else { @store.read_again() }
  @calendar_day = today
  @recovery = none

  // A restore is only noticed if this changes, whatever the clock says.
  now = Clock.now().ms()
  @restored_at.set(if now == @latest_restore { now + 1 } else { now })
}

// This goes around the slot, which would keep a tree that it couldn't save, and save it later.
fn replace_save(brought: Tree, today: DayNumber, agreed: [Kite]) -> Tree fails Obstacle {
  // What's saved is the backup after one visit. It's judged by the very text that it replaces.
  claim before Storage.set_if_unchanged(area, key, was, now) {
    restored = visited(brought, today)
    area == :unsent
      and key == save_key
      and json.try_decode<Tree>(now) == restored
      and if was is some(text) and json.try_decode<Tree>(text) is some(own) {
        backup.is_no_loss(own, restored, agreed)
      }
  }

  // That's the only write to a tree, and it took effect just if this succeeds.
  claim before Storage.set(area, key, _) { area == :unsent and key == unread_key }
  claim succeeds == Storage.set_if_unchanged returned true
  claim if succeeds { result == visited(brought, today) }

  saved = Storage.get(:unsent, save_key)
  newest = if saved is some(text) { json.try_decode<Tree>(text) } else { none }
  restored = visited(brought, today)
  if newest is some(own) { backup.check(restored, own, agreed) }

  is_damaged = saved is not none and newest is none
  set_aside = Storage.get(:unsent, unread_key)
  if is_damaged and not Storage.set(:unsent, unread_key, saved) { fail Obstacle.not_saved }
  if not Storage.set_if_unchanged(:unsent, save_key, saved, json.encode(restored)) {
    if is_damaged { _ = Storage.set(:unsent, unread_key, set_aside) }
    fail Obstacle.not_saved
  }

  restored
}

task check_calendar_regularly {
  loop {
    await sleep(30s)
    check_calendar()
  }
}

// Timers stop while a device is asleep.
task check_calendar_on_return {
  loop {
    await Window.wait_for(["visibilitychange", "focus"])
    check_calendar()
  }
}
