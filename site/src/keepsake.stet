// The visitor's own tree, as this tab has it: how it grows, and when it's read and saved.
import json
import storage
import ./backup
import ./calendar
import ./earlier_release
import ./order { visited_in_order }
import ./recovery
import ./restore_signal
import ./save { Save, tree_in }
import ./store
import ./tree { Tree }
import ./working_copy { WorkingCopy, is_among }

// This isn't a slot, since one whose save has failed stops following the other tabs.
var working = WorkingCopy(Save(store.read_text(), earlier_release.found), calendar.today)

// Another tab may be the first to notice a new date.
live other_tabs = storage.watch(store.tree_key, on.outside_change: catch_up())

// A page that's left open shows each new day, but doesn't visit it, since nobody may be there. So
// this stays on the day of the last visit. It only leaves this file as a save or a backup.
live at_last_visit = @working.tree

live is_day_visited = @at_last_visit.today == calendar.today

// Today's tree, which is as a visit would find it.
pub live tree = if @is_day_visited {
  @at_last_visit
} else {
  visited_in_order(@at_last_visit, calendar.today)
}

pub live does_wind_need_visit = not @is_day_visited and not @tree.blown.has(calendar.today)

// How many winds this tab's tree has met, whether or not they could be saved.
pub live winds_blown = @at_last_visit.blown.size

// Whether the tree on show has met a wind that hasn't yet blown for good.
pub live is_wind_due = @at_last_visit.is_wind_due(calendar.today) and not @working.is_new()

pub live has_save_failed = @working.has_failed
pub live unsaved = @working.unsaved()
pub live losses = @working.losses

// A tab that was asleep may have missed both a new date and another tab's saves.
pub fn catch_up() {
  calendar.move_to(calendar.read_clock())
  read_save()
}

pub fn read_save() {
  text = store.read_text()
  if not @working.save.is_up_to_date(text, earlier_release.found) {
    @working.read(Save(text, earlier_release.found))
  }

  if restore_signal.take_agreed() is some(agreed) { @working.excuse(agreed) }
}

pub fn backup_text() -> Text { backup.write(@at_last_visit) }

pub fn take_restored(restored: Tree) { @working = @working.after_restore(restored) }

pub fn dismiss(loss: Size) { @working.dismiss(loss) }

// Lets the last visit's wind blow for good, so that a clock that's put back can't undo it.
pub fn blow_due_wind() {
  claim never uses Tree.fly
  claim never uses Tree.visit except [WorkingCopy.read]

  catch_up()
  today = calendar.today
  if @is_wind_due { grow_and_save((edit saved) => saved.blow_if_due(today)) }
}

pub fn visit_today() {
  claim never uses Tree.fly

  today = calendar.read_clock()
  calendar.move_to(today)
  @working.plant_if_new(today)
  grow_and_save((edit saved) => saved.visit(today))
}

// Makes a visit of the day that an open page has moved on to, unless that's over too.
pub fn visit_day_shown() {
  if not @is_day_visited and calendar.read_clock() == calendar.today { visit_today() }
}

// If the date has changed since the word was spelled, this only shows the new day.
pub fn fly(word: Str) {
  claim never uses Tree.fly except [Tree.fly_on]
  claim never uses Tree.visit except [Tree.fly_on, WorkingCopy.read]

  shown = calendar.today
  if calendar.read_clock() != shown { return catch_up() }
  grow_and_save((edit saved) => saved.fly_on(shown, word))
}

// Makes the change to the newest tree, and saves that. If it can't be saved, this tab plays on.
fn grow_and_save<E>(change: pure fn(edit Tree) fails E) {
  read_save()
  recovery.begin_if_damaged(@working)
  if @working.grow(change) or @working.save.text is none { write_tree(edit @working) }
}

fn write_tree(edit own: WorkingCopy) {
  // What's saved is this tab's tree, and it has every kite of the very text that it replaces.
  claim before Storage.set_if_unchanged(area, key, was, now) {
    area == :unsent
      and key == store.tree_key
      and tree_in(now) == old own.tree
      and if tree_in(was) is some(replaced) {
        every kite in replaced.kites { is_among(kite, old own.tree.kites) }
      }
  }

  claim before Storage.set(_, key, _) { key != store.tree_key }

  text = json.encode(own.tree)
  if not store.overwrite(own.save, text) { return own.note_failure() }
  store.set_aside_if_from_later_release(own.save)
  own.note_saved(text)
}
