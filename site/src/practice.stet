// A second tree, with the same rules and a calendar of its own.
import storage
import ./outlook
import ./tree { Tree }

// April 2, 2001. Practicing in the past gives away none of the racks that are still to come.
const first_day = 11_414
const head_start = 11

live store = storage.slot("practice", Tree(first_day))

pub live current = @store.value

// The first practice tree has been growing for a while, so that there's something to save.
pub fn plant_if_new() {
  if @store.found is none { play_days(head_start) }
}

pub fn fly(word: Str) { save((edit saved) => saved.fly(word)) }

pub fn pass_night() { save((edit saved) => saved.visit(saved.today + 1)) }

pub fn play_days(days: Int) { save((edit saved) => outlook.play_days(edit saved, days)) }

// The calendar goes on, so that each fresh start has new racks.
pub fn start_over() { @store.set(Tree(@current.today + 1)) }

fn save<E>(change: pure fn(edit Tree) fails E) { @store.change(change) }
