// What one more wind changes about what was there.
part of replay

proof fn after_wind(tree: Tree, flown: Size, blown: Size) {
  require flown <= tree.kites.size and blown < tree.blown.size
  require every number in 0..flown { (tree.kites[number].winds_before else 0) <= blown }
  claim every kite: Size {
    was_up(tree, flown, blown + 1, kite)
      == (was_up(tree, flown, blown, kite) and tree.kites[kite].lost_on != tree.blown[blown])
  }

  claim every knot: Knot {
    is_kept = not knot.pair.has(almanac.wind_on(tree.blown[blown]))
      and was_up(tree, flown, blown + 1, knot.kite)
      and if knot.hold is :kite(older) { was_up(tree, flown, blown + 1, older) }
    was_whole(tree, flown, blown + 1, knot) == (was_whole(tree, flown, blown, knot) and is_kept)
  }
}
