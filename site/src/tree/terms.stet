// The terms in which the tree's claims are written.
part of tree

// No wind is forgotten, and every earlier kite is just as it was, unless a later wind has taken it.
pub spec fn Tree.comes_after(self, earlier: Tree) -> Bool {
  earlier.blown.is_prefix_of(@blown)
    and earlier.kites.size <= @kites.size
    and every number, was in earlier.kites {
      now = @kites[number]
      is_lost_since = was.is_up() and now.lost_on is some(night) and not earlier.blown.has(night)
      now.word == was.word
        and now.flown_on == was.flown_on
        and now.winds_before == was.winds_before
        and (now.lost_on == was.lost_on or is_lost_since)
    }
}

// So that holds across any number of kites and winds.
pub proof fn coming_after_carries_on(first: Tree, second: Tree, third: Tree) {
  require second.comes_after(first) and third.comes_after(second)
  claim third.comes_after(first)
}

fn is_up(kites: [Kite], number: Size) -> Bool { number < kites.size and kites[number].is_up() }

fn are_ends_up(kites: [Kite], knot: Knot) -> Bool {
  match knot.hold {
    :branch(_) => is_up(kites, knot.kite)
    :kite(older) => is_up(kites, knot.kite) and is_up(kites, older)
  }
}

spec fn is_shared(kites: [Kite], knot: Knot) -> Bool {
  is_on_tail(kites, knot.kite, knot.pair) and match knot.hold {
    :branch(branch) => has_pair(branch.word, knot.pair)
    :kite(older) => is_on_tail(kites, older, knot.pair)
  }
}

spec fn is_on_tail(kites: [Kite], number: Size, pair: Pair) -> Bool {
  number < kites.size and has_pair(kites[number].word, pair)
}

fn has_one_a_day(kites: [Kite]) -> Bool {
  every later in 0..kites.size {
    every earlier in 0..later { kites[earlier].flown_on != kites[later].flown_on }
  }
}

// Whether the knot's pair is on a ribbon, or on the tail of a kite that's up.
spec fn can_be_caught(kites: [Kite], knot: Knot) -> Bool {
  match knot.hold {
    :branch(branch) => has_pair(branch.word, knot.pair)
    :kite(older) => is_up(kites, older) and has_pair(kites[older].word, knot.pair)
  }
}

fn after_due_wind(tree: Tree, day: DayNumber) -> Tree {
  var later = copy tree
  later.blow_if_due(day)
  later
}
