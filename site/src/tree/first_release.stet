// The first release's kites have no `winds_before`. order.stet works that out, and puts it in here.
part of tree

// The same tree, in which each kite that didn't know how many winds came before it has been told.
pub fn Tree.with_winds_before(self, counts: [Size]) -> Tree {
  claim result.fills_in(self)

  var kites = copy @kites
  for number in 0..kites.size {
    if kites[number].winds_before is none { kites[number].winds_before = counts[number] }
  }

  Tree { ..self, kites }
}

// Whether the two differ only where the `other` doesn't know how many winds came before a kite.
pub spec fn Tree.fills_in(self, other: Tree) -> Bool {
  @today == other.today
    and @knots == other.knots
    and @blown == other.blown
    and @kites.size == other.kites.size
    and every number, was in other.kites {
      now = @kites[number]
      now == was or (was.winds_before is none and was == Kite { ..now, winds_before: none })
    }
}
