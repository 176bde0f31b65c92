import ./knots { Pair }

const pair = Pair { first: 'E', second: 'A' }

fn on_branch(kite: Size) -> Knot { Knot { kite, hold: :branch(:leaf), pair } }
fn between(kite: Size, older: Size) -> Knot { Knot { kite, hold: :kite(older), pair } }

test "a chain may run from young to old and back" {
  found = chains([between(1, 0), between(2, 0), on_branch(2)])
  expect found.get(2) == [2] and found.get(0) == [2, 0] and found.get(1) == [2, 0, 1]
}

test "kites that only hold one another have no chain" {
  expect chains([between(1, 0), between(2, 1), between(2, 0), on_branch(3)]).keys() == [3]
  expect chains([]).size == 0
}

test "the shortest chain is the one that's found" {
  knots = [on_branch(0), between(1, 0), between(2, 1), between(3, 2), on_branch(4), between(4, 3)]
  expect chains(knots).get(3) == [4, 3]
}
