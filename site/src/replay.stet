// Flies a tree's kites and blows its winds again, one at a time, from the bare branches. It asks
// nothing of the racks or the word list, which may have changed since.
import time { DayNumber }
import ./almanac
import ./knots { Branch, Knot, knots_between, unfrayed }
import ./support
import ./tree { Tree }

pub data Wind { key night: DayNumber, knots_frayed: Int, kites_lost: List<Size> }

// How things stand once so many of the tree's kites are `flown`, and so many of its winds `blown`.
pub type Replay {
  pub readonly flown: Size,
  pub readonly blown: Size,
  pub readonly up: List<Size>,
  pub readonly knots: List<Knot>,
}

pub fn Replay.new() -> Replay { Replay { flown: 0, blown: 0, up: [], knots: [] } }

// Flies the next kite. It's false if that can't have happened now, or there is none.
pub fn Replay.fly(edit self, tree: Tree) -> Bool {
  kite = tree.kites.get(@flown) else return false
  if kite.winds_before is some(winds) and winds != @blown { return false }
  if kite.lost_on is some(night) and tree.blown[..@blown].has(night) { return false }

  var caught = List<Knot>()
  for branch in Branch.all {
    caught.append(knots_between(@flown, kite.word, :branch(branch), branch.word))
  }

  for older in @up {
    caught.append(knots_between(@flown, kite.word, :kite(older), tree.kites[older].word))
  }

  if caught.is_empty() { return false }
  @knots.append(caught)
  @up.push(@flown)
  @flown += 1
  true
}

// Blows the next wind. It's none if that takes other kites than the album says, or there is none.
pub fn Replay.blow(edit self, tree: Tree) -> Wind? {
  night = try tree.blown.get(@blown)
  whole = unfrayed(@knots, almanac.wind_on(night))
  held = support.supported(whole)
  if @up.any(kite => held.has(kite) == (tree.kites[kite].lost_on == night)) { return none }

  wind = Wind {
    night,
    knots_frayed: @knots.size - whole.size,
    kites_lost: @up.filter(kite => not held.has(kite)),
  }

  @up.retain(kite => held.has(kite))
  @knots = whole.filter(knot => held.has(knot.kite))
  @blown += 1
  wind
}

// Whether it has all been played, and has led to the tree's own knots. Each step checked the kites.
pub fn Replay.has_reached(self, tree: Tree) -> Bool {
  @flown == tree.kites.size and @blown == tree.blown.size and Set.of(@knots) == Set.of(tree.knots)
}
