// A tree's past, which has a day for each of its kites.
import ./knots { Knot }
import ./replay { Replay, Wind }
import ./tree { Kite, SavedTree, Tree }

// What was up just after a kite was flown, and the winds that blew before the next one.
pub data Day { up: List<Size>, knots: List<Knot>, winds: List<Wind> }

// A day has the same number as its kite.
pub type Past { pub readonly present: Tree, pub readonly days: List<Day> }

// It's none if the album and the winds don't lead to the tree's own kites and knots.
pub fn Past.of(present: Tree) -> Past? {
  var replayed = Replay(), days = List<Day>()
  _ = try blow_until_next_kite(edit replayed, present)
  for _ in present.kites {
    if not replayed.fly(present) { return none }
    (up, knots) = (copy replayed.up, copy replayed.knots)
    days.push(Day { up, knots, winds: try blow_until_next_kite(edit replayed, present) })
  }

  if replayed.has_reached(present) { Past { present, days } } else { none }
}

fn blow_until_next_kite(edit replayed: Replay, present: Tree) -> List<Wind>? {
  end = match present.kites.get(replayed.flown) {
    some(next) => try next.winds_before
    none => present.blown.size
  }

  var winds = List<Wind>()
  while replayed.blown < end { winds.push(try replayed.blow(present)) }
  winds
}

// The tree just as it was once the kite with this number had been flown.
pub fn Past.tree_on(self, number: Size) -> Tree {
  (day, own) = (@days[number], @present.kites[number])
  winds = own.winds_before else panic("a day's kite has no place among the winds")
  var kites = @present.kites[..=number].list()
  for kite in day.up { kites[kite].lost_on = none }

  then = SavedTree { today: own.flown_on, kites, knots: day.knots, blown: @present.blown[..winds] }
  Tree.from_stand_in(then) else panic("a past day breaks a rule of every tree")
}
