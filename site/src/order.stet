// Where a tree gets its order, which is how many winds came before each kite.
//
// A kite that's flown today is saved with that, but the first release's weren't, so for those it's
// searched for. That happens at just two moments:
// - Before the visitor's own tree or a backup is changed, by `visited_in_order` or
//   `changed_in_order`, since a wind may take the knots that show the order. It's then saved with
//   the change.
// - Before a tree's past or its winds weathered are worked out. Nothing else relies on the order,
//   and both of those take an `OrderedTree`.
import time { DayNumber }
import ./replay { Replay }
import ./tree { Kite, Tree, visited }

part order_search

// A tree whose order has been filled in, or that's as it was if none could be found.
pub type OrderedTree { pub readonly tree: Tree }

pub fn OrderedTree.new(tree: Tree) -> OrderedTree { OrderedTree { tree: filled_in(tree) } }

pub fn visited_in_order(tree: Tree, day: DayNumber) -> Tree { visited(filled_in(tree), day) }

// It's none if the `change` does nothing, since the order isn't worth a save by itself.
pub fn changed_in_order<E>(tree: Tree, change: pure fn(edit Tree) fails E) -> Tree? {
  ordered = filled_in(tree)
  var grown = copy ordered
  grown.grow(change)
  if grown == ordered { none } else { grown }
}

fn filled_in(tree: Tree) -> Tree {
  claim result.fills_in(tree)

  if tree.kites.all(kite => kite.winds_before is not none) { return tree }
  tree.with_winds_before(search(tree) else return tree)
}

// How many winds each kite has come through. The one that took it doesn't count.
pub fn OrderedTree.winds_weathered(self) -> List<Int> {
  @tree.kites.map(kite => {
    first = kite.winds_before else winds_before_its_date(@tree.blown, kite)
    end = @tree.blown.find_where(night => kite.lost_on == night) else @tree.blown.size

    // A damaged `winds_before` isn't worth refusing a whole tree for, so it may be too large.
    max(end - first, 0)
  })
}

// This guess is only needed if the search found no order, as after a hand edit. Such a tree has no
// past to show, but its album still counts winds. It's right unless the clock went back.
fn winds_before_its_date(blown: [DayNumber], kite: Kite) -> Int {
  blown.find_where(night => night >= kite.flown_on) else blown.size
}
