// A second tree, with the same rules and a calendar of its own.
import storage
import ./outlook
import ./tree { Tree }

// April 2, 2001. Practicing in the past gives away none of the racks that are still to come.
const first_day = 11_414
const head_start = 11

// December 31, 8999. Only a damaged save gets later than this, and the calendar ends in 9999.
const last_day = 2_567_654

live store = storage.slot("practice", Tree(first_day))

pub live tree = @store.value

// Every practice night has its wind, so those count the days since the tree was planted.
pub fn day_name(day: Int) -> Text { "day {@tree.blown.count(night => night < day) + 1}" }

// The first practice tree has been growing for a while, so that there's something to save.
pub fn plant_if_new() {
  if @store.found is some(found) and found.today <= last_day { return }
  save((edit saved) => {
    saved = Tree(first_day)
    outlook.play_days(edit saved, head_start)
  })
}

pub fn fly(word: Str) { save((edit saved) => saved.fly(word)) }

pub fn pass_night() { save((edit saved) => saved.visit(saved.today + 1)) }

pub fn play_days(days: Int) { save((edit saved) => outlook.play_days(edit saved, days)) }

// The calendar goes on, so that each fresh start has new racks.
pub fn start_over() { @store.set(Tree(@tree.today + 1)) }

fn save<E>(change: pure fn(edit Tree) fails E) {
  if not @store.has_failed { return @store.change(change) }

  // After a failure, the slot would never again change a tree that another tab has saved.
  var changed = copy @tree
  change(edit changed)
  @store.set(changed)
}
