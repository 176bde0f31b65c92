// One tab's copy of the visitor's tree, which can get ahead of the save that all the tabs share.
import json
import time { DayNumber }
import ./order { changed_in_order, visited_in_order }
import ./save { Save, tree_in }
import ./tree { Kite, Tree, kites_not_in }

// Kites that were given up for another tab's save, and the tree that had them.
pub data Loss { kites: List<Kite>, tree: Tree }

pub type WorkingCopy {
  // It has the date of the last visit.
  pub readonly tree: Tree,
  // The save, as this tab last read or wrote it.
  pub readonly save: Save,
  // Whether this tab has a change that it tried to save, and couldn't.
  pub readonly has_failed: Bool = false,
  // The visitor is told of each of these.
  pub readonly losses: List<Loss> = [],
}
  // So saving this tab's tree can't drop a kite that another tab saved.
  claim if tree_in(@save.text) is some(found) {
    every kite in found.kites { is_among(kite, @tree.kites) }
  }
  // A loss names only kites that its tree has, and that the album lacks.
  claim every loss in @losses {
    not loss.kites.is_empty() and every kite in loss.kites {
      is_among(kite, loss.tree.kites) and not is_among(kite, @tree.kites)
    }
  }
  // No kite leaves the album without the visitor being told.
  claim every method {
    every kite in (old self).tree.kites { is_among(kite, @tree.kites) or is_told(kite, @losses) }
  }

spec fn is_told(kite: Kite, losses: [Loss]) -> Bool {
  any loss in losses {
    is_among(kite, loss.kites) and is_among(kite, loss.tree.kites)
  }
}

pub spec fn is_among(kite: Kite, kites: [Kite]) -> Bool {
  any other in kites { other.word == kite.word and other.flown_on == kite.flown_on }
}

pub fn WorkingCopy.new(save: Save, today: DayNumber) -> WorkingCopy {
  WorkingCopy { tree: save.tree else Tree(today), save }
}

pub fn WorkingCopy.unsaved(self) -> List<Kite> {
  // Each kite of the tree is either one that a reload would find, or else is listed.
  claim every kite: Kite {
    result.has(kite)
      == (@tree.kites.has(kite) and not (@save.tree is some(saved) and is_among(kite, saved.kites)))
  }

  saved = @save.tree else return @tree.kites
  kites_not_in(@tree.kites, saved.kites)
}

// Until a tree has a save or a kite, it has no past, and so no wind.
pub fn WorkingCopy.is_new(self) -> Bool { @save.tree is none and @tree.kites.is_empty() }

pub fn WorkingCopy.plant_if_new(edit self, today: DayNumber) {
  if @is_new() { @tree = Tree(today) }
}

// Takes in a save that has been changed by something other than this tab.
pub fn WorkingCopy.read(edit self, newest: Save) {
  // A tab with no unsaved kite follows the saved tree, whatever it has failed to save.
  claim if (old self).unsaved().is_empty() and tree_in(newest.text) is some(found) {
    @tree == found and not @has_failed
  }

  // An earlier loss is still told, unless its kite is back.
  claim every loss in old @losses {
    every kite in loss.kites { is_among(kite, @tree.kites) or is_told(kite, @losses) }
  }

  // No day is visited here but the one that the save has.
  claim @tree.today == old @tree.today or (@save.tree is some(saved) and @tree.today == saved.today)

  is_gone = newest.text is none and @save.text is not none
  (tree, has_failed) = match newest.tree {
    some(saved) if not newest.is_damaged and not is_gone => if @going_on_from(saved) is some(own) {
      (own, @has_failed)
    } else {
      (saved, false)
    }
    else => (@tree, @has_failed)
  }

  losses = without(@losses + [Loss { kites: @tree.kites, tree: @tree }], tree.kites)
  self = WorkingCopy { tree, save: newest, has_failed, losses }
}

// What's left to tell of the `losses`, if these `kites` need no notice.
fn without(losses: [Loss], kites: [Kite]) -> List<Loss> {
  losses
    .map(loss => Loss { ..loss, kites: kites_not_in(loss.kites, kites) })
    .filter(loss => not loss.kites.is_empty())
}

// This tab's tree, if it has unsaved kites that still follow on from the `newest` save. That's so
// if another tab has only visited a day, which counts here too, or saved a wind.
fn WorkingCopy.going_on_from(self, newest: Tree) -> Tree? {
  if @unsaved().is_empty() or newest.kites.size >= @tree.kites.size { return none }
  if not kites_not_in(newest.kites, @tree.kites).is_empty() { return none }

  own = visited_in_order(@tree, max(@tree.today, newest.today))
  if newest.blown.all(night => night == own.today or own.blown.has(night)) { own } else { none }
}

// Gives false if nothing has changed.
pub fn WorkingCopy.grow<E>(edit self, change: pure fn(edit Tree) fails E) -> Bool {
  grown = changed_in_order(@tree, change) else return false
  @losses = without(@losses, grown.kites)
  @tree = grown
  true
}

pub fn WorkingCopy.note_saved(edit self, text: Str) {
  proved require json.spells(text, @tree)

  @save = Save.written(@tree, text)
  @has_failed = false
}

pub fn WorkingCopy.note_failure(edit self) { @has_failed = true }

// This isn't a change that could leave a kite untold, since a restore asks before it drops one.
pub fn WorkingCopy.after_restore(self, restored: Tree) -> WorkingCopy {
  WorkingCopy {
    tree: restored,
    save: Save.written(restored, json.encode(restored)),
    losses: without(@losses, restored.kites),
  }
}

pub fn WorkingCopy.excuse(edit self, agreed: [Kite]) { @losses = without(@losses, agreed) }

pub fn WorkingCopy.dismiss(edit self, loss: Size) { _ = @losses.remove(loss) }
