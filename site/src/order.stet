// The first release saved the kites in order, and the winds in order, but not which came between
// which. Their dates tell, unless the clock was put back. So this looks for an order that leads to
// the tree's own kites and knots, and tries first those that put the clock back least often.
import ./replay { Replay }
import ./tree { Tree }

// Each time that a guess puts the clock back, it counts as this many steps less far along.
const setback = 12

// A tree that was edited by hand may have no such order, and there are too many to try them all.
const spare_tries = 4000

// The start of an order.
data Guess {
  replayed: Replay = Replay(),
  // For each kite so far, how many winds came before it.
  winds_before: List<Size> = [],
  // The first date that can come next, if the clock isn't put back.
  earliest: Int = Int.min_value(),
  // Whether going on from that date would bring its wind.
  is_wind_due: Bool = false,
  score: Int = 0,
}

// The tree with each kite's `winds_before` filled in, or as it was if no order is found.
pub fn filled_in(tree: Tree) -> Tree {
  if tree.kites.all(kite => kite.winds_before is not none) { return tree }
  tree.with_winds_before(search(tree) else return tree)
}

fn search(tree: Tree) -> List<Size>? {
  var open = Heap.of([Guess {}], is_likelier), tried = Set<(Replay, Int)>()
  while tried.size <= tree.kites.size + tree.blown.size + spare_tries {
    guess = try open.pop(is_likelier)
    if guess.replayed.has_reached(tree) { return guess.winds_before }
    if not tried.add((copy guess.replayed, guess.earliest)) { continue }

    for step in [guess.then_kite(tree), guess.then_wind(tree)] {
      var next = step else continue
      if next.replayed.has_reached(tree) { next.go_to(tree.today) }
      open.push(next, is_likelier)
    }
  }

  none
}

// In a tie, kites come before winds.
fn is_likelier(one: Guess, other: Guess) -> Bool {
  (one.score, one.replayed.flown) > (other.score, other.replayed.flown)
}

fn Guess.then_kite(self, tree: Tree) -> Guess? {
  var next = copy self
  if not next.replayed.fly(tree) { return none }
  date = tree.kites[@replayed.flown].flown_on
  next.go_to(date)
  next.is_wind_due = not tree.blown[..@replayed.blown].has(date)
  next.winds_before.push(@replayed.blown)

  // It's rarer still to go back to a date whose wind has blown, and find its kite unflown.
  if not next.is_wind_due { next.score -= setback / 2 }
  next
}

fn Guess.then_wind(self, tree: Tree) -> Guess? {
  var next = copy self
  wind = try next.replayed.blow(tree)
  next.go_to(wind.night)
  next.is_wind_due = false
  next.earliest += 1
  next
}

// A later date can only be reached without a wind that's due by going back first.
fn Guess.go_to(edit self, date: Int) {
  went_back = date < @earliest or (@is_wind_due and date > @earliest)
  @score += if went_back { 1 - setback } else { 1 }
  @earliest = date
}
