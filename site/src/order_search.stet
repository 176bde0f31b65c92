// The first release saved the kites in order, and the winds in order, but not which came between
// which. Their dates tell, unless the clock was put back. So this looks for an order that leads to
// the tree's own kites and knots, and tries first those that put the clock back least often.
part of order

// Each time that a guess puts the clock back, it counts as this many steps less far along.
const setback = 12

// A tree that was edited by hand may have no such order, and there are too many to try them all.
// So the search ends once this many guesses in a row have got no further.
const most_tries = 4000

// The start of an order, which agrees with the album so far.
data Start {
  replayed: Replay = Replay(),
  // For each kite so far, how many winds came before it.
  winds_before: List<Size> = [],
}

type Step = kite | wind

// How well the dates of some steps follow each other.
data Dates {
  score: Int = 0,
  // The first date that can come next, if the clock isn't put back.
  earliest: Int = Int.min_value(),
  // Whether going on from that date would bring its wind.
  is_wind_due: Bool = false,
}

// The step isn't played until the guess's turn comes, which for most is never.
data Guess { start: Frozen<Start>, step: Step, dates: Dates }

fn search(tree: Tree) -> List<Size>? {
  var open = Heap.of(guesses_after(Frozen.of(Start {}), Dates {}, tree), is_likelier)
  var seen = Map<(Size, Size, Int), List<Frozen<Start>>>()
  var furthest = 0, tries = 0
  while tries < most_tries {
    guess = try open.pop(is_likelier)
    start = Frozen.of(guess.start.then(guess.step, tree) else continue)
    if start.replayed.has_reached(tree) { return start.winds_before }

    // Most orders soon come to the same knots as a likelier one did.
    edit alike =
      seen.get_or_insert((start.replayed.flown, start.replayed.blown, guess.dates.earliest), [])
    if alike.any(other => other.replayed.knots == start.replayed.knots) { continue }
    alike.push(start)

    steps = start.replayed.flown + start.replayed.blown
    (furthest, tries) = if steps > furthest { (steps, 0) } else { (furthest, tries + 1) }
    for next in guesses_after(start, guess.dates, tree) { open.push(next, is_likelier) }
  }

  none
}

// In a tie, kites come before winds.
fn is_likelier(one: Guess, other: Guess) -> Bool {
  (one.dates.score, one.step == :kite) > (other.dates.score, other.step == :kite)
}

fn Start.then(self, step: Step, tree: Tree) -> Start? {
  var next = copy self
  match step {
    :kite if next.replayed.fly(tree) => next.winds_before.push(@replayed.blown)
    :kite => return none
    :wind => _ = try next.replayed.blow(tree)
  }

  next
}

fn guesses_after(start: Frozen<Start>, dates: Dates, tree: Tree) -> List<Guess> {
  (flown, blown) = (start.replayed.flown, start.replayed.blown)
  var guesses = List<Guess>()
  if tree.kites.get(flown) is some(kite) {
    has_blown = tree.blown[..blown].has(kite.flown_on)
    guesses.push(Guess { start, step: :kite, dates: dates.then_kite(kite.flown_on, has_blown) })
  }

  if tree.blown.get(blown) is some(night)
      and not tree.kites[flown..].any(kite => kite.lost_on == night or kite.winds_before == blown) {
    guesses.push(Guess { start, step: :wind, dates: dates.then_wind(night) })
  }

  // The latest visit comes after the last step.
  if flown + blown + 1 == tree.kites.size + tree.blown.size {
    for edit last in guesses { last.dates.score = last.dates.score_on(tree.today) }
  }

  guesses
}

// It's rarer still to go back to a date whose wind has blown, and find its kite unflown.
fn Dates.then_kite(self, date: Int, has_blown: Bool) -> Dates {
  rarity = if has_blown { setback / 2 } else { 0 }
  Dates { score: @score_on(date) - rarity, earliest: date, is_wind_due: not has_blown }
}

fn Dates.then_wind(self, night: Int) -> Dates {
  Dates { score: @score_on(night), earliest: night + 1 }
}

// A later date can only be reached without a wind that's due by going back first.
fn Dates.score_on(self, date: Int) -> Int {
  went_back = date < @earliest or (@is_wind_due and date > @earliest)
  @score + if went_back { 1 - setback } else { 1 }
}
