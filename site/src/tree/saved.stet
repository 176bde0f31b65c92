// The form in which a tree is saved, and the check that it has to pass to be read back.
part of tree

pub data SavedTree is Json {
  today: DayNumber,
  kites: List<Kite>,
  knots: List<Knot>,
  blown: List<DayNumber>,
}

// Saved text may have been damaged, so it's only taken for a tree if it keeps the rules.
pub Tree is StandIn {
  is_lossless = true

  fn stand_in(self) -> SavedTree {
    SavedTree { today: @today, kites: @kites, knots: @knots, blown: @blown }
  }

  fn from_stand_in(take saved: SavedTree) -> Tree? {
    SavedTree { today, kites, knots, blown } = take saved
    held = support.chains(knots)
    nights = Set.of(blown)
    is_sound = has_one_a_day(kites)
      and kites.all(kite => dictionary.fits_tail(kite.word))
      and knots.all(knot => are_ends_up(kites, knot) and could_be_tied(kites, knot))
      and Set.of(knots).size == knots.size
      and nights.size == blown.size
      and kites.all(kite => if kite.lost_on is some(night) { nights.has(night) } else { true })
      and every number in 0..kites.size { kites[number].is_up() == held.has(number) }
    if is_sound { Tree { today, kites, knots, blown } } else { none }
  }
}

fn could_be_tied(kites: [Kite], knot: Knot) -> Bool {
  kite = kites.get(knot.kite) else return false
  pairs_of(kite.word).has(knot.pair) and match knot.hold {
    :branch(branch) => pairs_of(branch.word).has(knot.pair)
    :kite(older) => older < knot.kite and pairs_of(kites[older].word).has(knot.pair)
  }
}

// The check above is never too strict: every tree reads back from its saved text as itself.
pub proof fn every_tree_reads_back(tree: Tree) {
  claim json.try_decode<Tree>(json.encode(tree)) == tree
}
