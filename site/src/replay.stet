// Flies a tree's kites and blows its winds again, one at a time, from the bare branches. It asks
// nothing of the racks or the word list, which may have changed since.
import time { DayNumber }
import ./almanac
import ./knots { Knot, has_pair }
import ./steps { Morning }
import ./tree { Tree }

part proofs/replay

pub data Wind { key night: DayNumber, knots_frayed: Int, kites_lost: List<Size> }

// How things stand once so many of the tree's kites are `flown`, and so many of its winds `blown`.
pub type Replay {
  pub readonly flown: Size,
  pub readonly blown: Size,
  pub readonly up: List<Size>,
  pub readonly knots: List<Knot>,
}

// A kite was up if it had been flown, and none of the winds so far had taken it.
pub spec fn was_up(tree: Tree, flown: Int, blown: Int, kite: Size) -> Bool {
  kite < flown
    and kite < tree.kites.size
    and every at, night in tree.blown { at >= blown or tree.kites[kite].lost_on != night }
}

// A knot was whole if both of its ends were up and had its pair, and no wind since it was tied had
// either letter.
pub spec fn was_whole(tree: Tree, flown: Int, blown: Int, knot: Knot) -> Bool {
  if not was_up(tree, flown, blown, knot.kite) { return false }
  own = tree.kites[knot.kite]
  is_spared = every at, night in tree.blown {
    at < (own.winds_before else 0) or at >= blown or not knot.pair.has(almanac.wind_on(night))
  }

  is_spared and has_pair(own.word, knot.pair) and match knot.hold {
    :branch(branch) => has_pair(branch.word, knot.pair)
    :kite(older) => older < knot.kite
      and was_up(tree, flown, blown, older)
      and has_pair(tree.kites[older].word, knot.pair)
  }
}

// Whether just these kites and knots were there, after so many kites and winds.
pub spec fn were_there(tree: Tree, flown: Int, blown: Int, up: [Size], knots: [Knot]) -> Bool {
  (every kite: Size { up.has(kite) == was_up(tree, flown, blown, kite) })
    and every knot: Knot { knots.has(knot) == was_whole(tree, flown, blown, knot) }
}

pub spec fn Replay.is_true_to(self, tree: Tree) -> Bool {
  @flown <= tree.kites.size
    and @blown <= tree.blown.size
    and (every number in 0..@flown { (tree.kites[number].winds_before else 0) <= @blown })
    and were_there(tree, @flown, @blown, @up, @knots)
}

pub fn Replay.new() -> Replay { Replay { flown: 0, blown: 0, up: [], knots: [] } }

// Flies the next kite. It's false if that can't have happened now, or there is none.
pub fn Replay.fly(edit self, tree: Tree) -> Bool {
  claim if result { @flown == old @flown + 1 and @blown == old @blown }
  claim if result and tree.kites[old @flown].winds_before is some(winds) {
    winds == @blown and if (old self).is_true_to(tree) { @is_true_to(tree) }
  }

  kite = tree.kites.get(@flown) else return false
  if kite.winds_before is some(winds) and winds != @blown { return false }
  if kite.lost_on is some(night) and tree.blown[..@blown].has(night) { return false }

  caught = steps.knots_tied(@flown, kite.word, tree.kites, @up)
  if caught.is_empty() { return false }
  @knots.append(caught)
  @up.push(@flown)
  @flown += 1
  true
}

// Blows the next wind. It's none if that takes other kites than the album says, or there is none.
pub fn Replay.blow(edit self, tree: Tree) -> Wind? {
  claim if result is not none {
    @flown == old @flown
      and @blown == old @blown + 1
      and if (old self).is_true_to(tree) { @is_true_to(tree) }
  }

  night = try tree.blown.get(@blown)
  Morning { knots_frayed, held, knots } = steps.morning_after(@knots, almanac.wind_on(night))
  if @up.any(kite => held.has(kite) == (tree.kites[kite].lost_on == night)) { return none }

  proof if @is_true_to(tree) { after_wind(tree, @flown, @blown) }
  wind = Wind { night, knots_frayed, kites_lost: @up.filter(kite => not held.has(kite)) }
  spec was_true = @is_true_to(tree)
  up = @up.filter(kite => held.has(kite))
  prove if was_true {
    every kite: Size { up.has(kite) == was_up(tree, @flown, @blown + 1, kite) }
  }

  prove if was_true {
    every knot: Knot { knots.has(knot) == was_whole(tree, @flown, @blown + 1, knot) }
  }

  @up = up
  @knots = knots
  @blown += 1
  wind
}

// Whether it has all been played, and has led to the tree's own knots. Each step checked the kites.
pub fn Replay.has_reached(self, tree: Tree) -> Bool {
  @flown == tree.kites.size and @blown == tree.blown.size and Set.of(@knots) == Set.of(tree.knots)
}
