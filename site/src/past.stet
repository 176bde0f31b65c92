// A tree's past, which has a day for each of its kites.
import ./knots { Knot }
import ./order { OrderedTree }
import ./replay { Replay, Wind, was_whole, were_there }
import ./tree { Kite, SavedTree, Tree }

// What was up just after a kite was flown, and the winds that blew before the next one.
pub data Day { up: List<Size>, knots: List<Knot>, winds: List<Wind> }

// A day has the same number as its kite.
pub type Past { pub readonly present: Tree, pub readonly days: List<Day> }
  claim @days.size == @present.kites.size
  claim every number, day in @days { is_day_of(@present, number, day) }
  // It leads to the present.
  claim every knot: Knot {
    @present.knots.has(knot) == was_whole(@present, @present.kites.size, @present.blown.size, knot)
  }

spec fn is_day_of(tree: Tree, number: Size, day: Day) -> Bool {
  number < tree.kites.size
    and tree.kites[number].winds_before is some(winds)
    and winds <= tree.blown.size
    and were_there(tree, number + 1, winds, day.up, day.knots)
}

// It's none if the album and the winds don't lead to the tree's own kites and knots.
pub fn Past.of(ordered: OrderedTree) -> Past? {
  claim if result is some(past) { past.present == ordered.tree }

  present = ordered.tree
  var replayed = Replay(), days = List<Day>()
  _ = try blow_until_next_kite(edit replayed, present)
  for number in 0..present.kites.size {
    invariant replayed.flown == number and days.size == number and replayed.is_true_to(present)
    invariant number == present.kites.size or present.kites[number].winds_before is not none
    invariant every earlier, day in days { is_day_of(present, earlier, day) }

    if not replayed.fly(present) { return none }
    (up, knots) = (copy replayed.up, copy replayed.knots)
    days.push(Day { up, knots, winds: try blow_until_next_kite(edit replayed, present) })
  }

  if replayed.has_reached(present) { Past { present, days } } else { none }
}

fn blow_until_next_kite(edit replayed: Replay, present: Tree) -> List<Wind>? {
  proved require replayed.is_true_to(present)
  claim if result is not none {
    replayed.flown == old replayed.flown
      and replayed.is_true_to(present)
      and if present.kites.get(replayed.flown) is some(next) { next.winds_before is not none }
  }

  end = match present.kites.get(replayed.flown) {
    some(next) => try next.winds_before
    none => present.blown.size
  }

  var winds = List<Wind>()
  while replayed.blown < end { winds.push(try replayed.blow(present)) }

  winds
}

// The tree just as it was once the kite with this number had been flown.
pub fn Past.tree_on(self, number: Size) -> Tree {
  claim result.today == @present.kites[number].flown_on and result.knots == @days[number].knots
  claim result.kites.size == number + 1 and every kite, then in result.kites {
    then.word == @present.kites[kite].word and then.is_up() == @days[number].up.has(kite)
  }

  (day, own) = (@days[number], @present.kites[number])
  winds = own.winds_before else panic("a day's kite has no place among the winds")
  var kites = @present.kites[..=number].list()
  for kite in 0..kites.size {
    if day.up.has(kite) { kites[kite].lost_on = none }
  }

  saved = SavedTree { today: own.flown_on, kites, knots: day.knots, blown: @present.blown[..winds] }
  Tree.from_stand_in(saved) else panic("a past day breaks a rule of every tree")
}

// A day has exactly the kites and knots that the tree had just after its kite was flown, whatever
// kites and winds have come since.
pub proof fn a_day_is_the_tree_as_it_was(then: Past, now: Past, number: Size) {
  require then.present.kites.size == number + 1
  require then.present.kites[number].winds_before == then.present.blown.size
  require now.present.comes_after(then.present)
  claim every knot: Knot {
    now.days[number].knots.has(knot) == then.present.knots.has(knot)
  }

  claim every kite: Size {
    now.days[number].up.has(kite) == (kite <= number and then.present.kites[kite].is_up())
  }
}
