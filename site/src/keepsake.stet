// The visitor's own tree, which is saved in the browser and follows the calendar.
import json { Json }
import storage
import time { DayNumber }
import ./backup { Obstacle }
import ./calendar
import ./earlier_release
import ./order { visited_in_order }
import ./save { Save, tree_in }
import ./store
import ./tree { Kite, Tree }
import ./working_copy { WorkingCopy, is_among }

const restored_key = "restored_at"
const agreement_key = "tree.agreed"

// This isn't a slot, since one whose save has failed stops following the other tabs.
var working = WorkingCopy(Save(store.read_text(), earlier_release.found), calendar.today)

// Another tab may be the first to notice a new date.
live other_tabs = storage.watch(store.tree_key, on.outside_change: catch_up())

// A page that's left open shows each new day, but doesn't visit it, since nobody may be there. So
// this has the date of the last visit, and is what a save or a backup holds.
pub live last_visited = @working.tree

live is_day_visited = @last_visited.today == calendar.today

// The tree on show, which is as a visit would find it.
pub live current = if @is_day_visited {
  @last_visited
} else {
  visited_in_order(@last_visited, calendar.today)
}

pub live does_wind_need_visit = not @is_day_visited and not @current.blown.has(calendar.today)

// How many winds this tab's tree has met, whether or not they could be saved.
pub live winds_blown = @last_visited.blown.size

// Whether the tree on show has met a wind that hasn't yet blown for good.
pub live is_wind_due = @last_visited.is_wind_due(calendar.today) and not @working.is_new()

pub live has_save_failed = @working.has_failed
pub live unsaved = @working.unsaved()
pub live losses = @working.losses

// What's left once the save can't be read. A page that was already open still has its own copy.
pub table Recovery | label: Str {
  new_tree         | "a new one"
  last_copy        | "the last copy that could be"
}

pub var recovery: Recovery? = none

// This is how other tabs tell a restore from a new kite, which leaves their notice up.
live restored_at = storage.slot(restored_key, 0, on.outside_change: @recovery = none)

pub live latest_restore = @restored_at.value

// The kites that a restore was allowed to drop, so that other tabs give no notice of them.
data Agreement { restored_at: Int, kites: List<Kite> }

Agreement is Json { is_saved = true }

// Each is heeded just once, since its kites could be flown or restored again, and then be lost.
var agreement_heeded = Storage.get(:unsent, agreement_key)

// A tab that was asleep may have missed both a new date and another tab's saves.
fn catch_up() {
  calendar.move_to(calendar.read_clock())
  read_save()
}

fn read_save() {
  text = store.read_text()
  if not @working.save.is_up_to_date(text, earlier_release.found) {
    @working.read(Save(text, earlier_release.found))
  }

  agreement = Storage.get(:unsent, agreement_key) else return
  if agreement == @agreement_heeded { return }
  @agreement_heeded = agreement
  if json.try_decode<Agreement>(agreement) is some(agreed) { @working.excuse(agreed.kites) }
}

pub fn dismiss(loss: Size) { @working.dismiss(loss) }

// Lets the last visit's wind blow for good, so that a clock that's put back can't undo it.
pub fn blow_due_wind() {
  claim never uses Tree.fly
  claim never uses Tree.visit except [WorkingCopy.read]

  catch_up()
  today = calendar.today
  if @is_wind_due { grow_and_save((edit saved) => saved.blow_if_due(today)) }
}

pub fn visit_today() {
  claim never uses Tree.fly

  today = calendar.read_clock()
  calendar.move_to(today)
  @working.plant_if_new(today)
  grow_and_save((edit saved) => saved.visit(today))
}

// Makes a visit of the day that an open page has moved on to, unless that's over too.
pub fn visit_day_shown() {
  if not @is_day_visited and calendar.read_clock() == calendar.today { visit_today() }
}

// If the date has changed since the word was spelled, this only shows the new day.
pub fn fly(word: Str) {
  claim never uses Tree.fly except [Tree.fly_on]
  claim never uses Tree.visit except [Tree.fly_on, WorkingCopy.read]

  shown = calendar.today
  if calendar.read_clock() != shown { return catch_up() }
  grow_and_save((edit saved) => saved.fly_on(shown, word))
}

// Makes the change to the newest tree, and saves that. If it can't be saved, this tab plays on.
fn grow_and_save<E>(change: pure fn(edit Tree) fails E) {
  read_save()
  if @working.save.is_damaged or (@working.save.text is none and earlier_release.is_unreadable) {
    @recovery = if @last_visited.kites.is_empty() { :new_tree } else { :last_copy }
  }

  if @working.grow(change) or @working.save.text is none { write_tree(edit @working) }
}

fn write_tree(edit own: WorkingCopy) {
  // What's saved is this tab's tree, and it has every kite of the very text that it replaces.
  claim before Storage.set_if_unchanged(area, key, was, now) {
    area == :unsent
      and key == store.tree_key
      and tree_in(now) == old own.tree
      and if tree_in(was) is some(replaced) {
        every kite in replaced.kites { is_among(kite, old own.tree.kites) }
      }
  }

  claim before Storage.set(_, key, _) { key != store.tree_key }

  text = json.encode(own.tree)
  if not store.overwrite(own.save, text) { return own.note_failure() }
  store.set_aside_if_from_later_release(own.save)
  own.note_saved(text)
}

// Puts a backup's tree in place of the visitor's, and visits it. If that fails, nothing is changed.
pub fn restore(brought: Tree, agreed: [Kite]) fails Obstacle {
  // The tree on show may have a kite that couldn't be saved, so it's judged as well as the save.
  read_save()
  backup.check(brought, @current, agreed)
  today = calendar.read_clock()
  restored = write_backup(brought, today, agreed)
  @working = @working.after_restore(restored)
  calendar.move_to(today)
  @recovery = none
  announce_restore(agreed)
}

fn announce_restore(agreed: [Kite]) {
  // A restore is only noticed if this changes, whatever the clock says. It goes around the slot,
  // which would stop hearing the other tabs if it found no room.
  now = Clock.now().ms()
  mark = if now == @latest_restore { now + 1 } else { now }
  _ = Storage.set(:local, restored_key, "{mark}")

  // If there's no room for this, other tabs only give a notice that wasn't needed.
  agreement = json.encode(Agreement { restored_at: mark, kites: agreed })
  if not agreed.is_empty() and Storage.set(:unsent, agreement_key, agreement) {
    @agreement_heeded = agreement
  }
}

fn write_backup(brought: Tree, today: DayNumber, agreed: [Kite]) -> Tree fails Obstacle {
  // What's saved is the backup after one visit. It's judged by the very text that it replaces.
  claim before Storage.set_if_unchanged(area, key, was, now) {
    restored = visited_in_order(brought, today)
    area == :unsent
      and key == store.tree_key
      and json.spells(now, restored)
      and if was is some(text) and json.try_decode<Tree>(text) is some(own) {
        backup.is_no_loss(own, restored, agreed)
      }
  }

  // That's the only write to a tree, and it took effect just if this succeeds.
  claim before Storage.set(area, key, _) { area == :unsent and key == store.unread_key }
  claim succeeds == Storage.set_if_unchanged returned true
  claim if succeeds { result == visited_in_order(brought, today) }

  restored = visited_in_order(brought, today)
  newest = Save(store.read_text())
  if newest.tree is some(own) { backup.check(restored, own, agreed) }
  if not store.overwrite(newest, json.encode(restored)) { fail Obstacle.not_saved }
  restored
}

task catch_up_regularly {
  loop {
    await sleep(30s)
    catch_up()
  }
}

// Timers stop while a device is asleep.
task catch_up_on_return {
  loop {
    await Window.wait_for(["visibilitychange", "focus"])
    catch_up()
  }
}
