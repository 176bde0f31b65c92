// The visitor's own tree, which is saved in the browser and follows the calendar.
import json
import locale
import storage
import time { DayNumber }
import ./backup { Obstacle }
import ./order
import ./tree { Kite, Tree, visited }

const save_key = "tree"

// A slot sets text that it can't read aside here.
const unread_key = "tree.unread"

var calendar_day = read_calendar()

// Of the areas, only `:unsent` keeps the last minute's saves if the browser is killed. Earlier
// releases used `:local`, so a tree that's there is taken as the start, and is left as it was.
live earlier_store = storage.slot("tree", Tree(@calendar_day))
live store = storage.slot(save_key, @earlier_store.value, area: :unsent)

pub live current = @store.value

// A page that's left open doesn't visit each new day by itself, since nobody may be there. It waits
// to be asked.
pub live is_out_of_date = @current.today != @calendar_day

// What's left once the save can't be read. A page that was already open still has its own copy.
pub table Recovery | label: Str {
  new_tree         | "a new one"
  last_copy        | "the last copy that could be"
}

pub var recovery: Recovery? = none

// This is how other tabs tell a restore from a new kite, which leaves their notice up.
live restored_at =
  storage.slot("restored_at", 0, shows_notice: false, on.outside_change: @recovery = none)

pub live latest_restore = @restored_at.value

fn read_calendar() -> DayNumber {
  date = locale.local_date(Clock.now()) else panic("the device's clock has no date")
  date.day_number()
}

pub fn visit_today() {
  claim never uses Tree.fly

  today = read_calendar()
  @calendar_day = today
  save((edit saved) => saved.visit(today))
}

// Does nothing if midnight has passed since the word was spelled.
pub fn fly(word: Str) {
  claim never uses Tree.visit

  @calendar_day = read_calendar()
  if not @is_out_of_date { save((edit saved) => saved.fly(word)) }
}

fn save<E>(change: pure fn(edit Tree) fails E) {
  @store.read_again()
  if @store.is_unreadable or (@store.found is none and @earlier_store.is_unreadable) {
    @recovery = if @current.kites.is_empty() { :new_tree } else { :last_copy }
  }

  // A wind may take the knots that show the order of the first release's kites, so that's written
  // down along with the tree's first change.
  @store.change(saved => {
    ordered = order.filled_in(saved)
    var grown = copy ordered
    grown.grow(change)
    if grown != ordered { saved = grown }
  })
}

// Puts a backup's tree in place of the visitor's, and visits it. If that fails, nothing is changed.
pub fn restore(brought: Tree, agreed: [Kite]) fails Obstacle {
  // The tree on show may have a kite that couldn't be saved, so it's judged as well as the save.
  @store.read_again()
  backup.check(brought, @current, agreed)
  today = read_calendar()
  restored = replace_save(order.filled_in(brought), today, agreed)

  // After a save that failed, the slot takes nothing from storage until it has saved again.
  if @store.has_failed { @store.set(restored) } else { @store.read_again() }
  @calendar_day = today
  @recovery = none

  // A restore is only noticed if this changes, whatever the clock says.
  now = Clock.now().ms()
  @restored_at.set(if now == @latest_restore { now + 1 } else { now })
}

// This goes around the slot, which would keep a tree that it couldn't save, and save it later.
fn replace_save(brought: Tree, today: DayNumber, agreed: [Kite]) -> Tree fails Obstacle {
  // What's saved is the backup after one visit. It's judged by the very text that it replaces.
  claim before Storage.set_if_unchanged(area, key, was, now) {
    restored = visited(brought, today)
    area == :unsent
      and key == save_key
      and json.try_decode<Tree>(now) == restored
      and if was is some(text) and json.try_decode<Tree>(text) is some(own) {
        backup.is_no_loss(own, restored, agreed)
      }
  }

  // That's the only write to a tree, and it took effect just if this succeeds.
  claim before Storage.set(area, key, _) { area == :unsent and key == unread_key }
  claim succeeds == Storage.set_if_unchanged returned true
  claim if succeeds { result == visited(brought, today) }

  saved = Storage.get(:unsent, save_key)
  newest = if saved is some(text) { json.try_decode<Tree>(text) } else { none }
  restored = visited(brought, today)
  if newest is some(own) { backup.check(restored, own, agreed) }

  is_damaged = saved is not none and newest is none
  set_aside = Storage.get(:unsent, unread_key)
  if is_damaged and not Storage.set(:unsent, unread_key, saved) { fail Obstacle.not_saved }
  if not Storage.set_if_unchanged(:unsent, save_key, saved, json.encode(restored)) {
    if is_damaged { _ = Storage.set(:unsent, unread_key, set_aside) }
    fail Obstacle.not_saved
  }

  restored
}

task check_calendar_regularly {
  loop {
    await sleep(30s)
    @calendar_day = read_calendar()
  }
}

// Timers stop while a device is asleep.
task check_calendar_on_return {
  loop {
    await Window.wait_for(["visibilitychange", "focus"])
    @calendar_day = read_calendar()
  }
}
