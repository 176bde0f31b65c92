// Why the forecast comes true: it and the real tree both follow `knots_after`.
part of outlook

spec fn knots_after(knots: [Knot], today: DayNumber, blown: [DayNumber], days: Size) -> [Knot] {
  if days == 0 { return knots }
  held_knots(spared(knots_after(knots, today, blown, days - 1), wind_due(blown, today + days - 1)))
}

spec fn lists_held(up: [Size], knots: [Knot]) -> Bool {
  up.all_distinct(kite => kite) and every kite: Size { up.has(kite) == is_supported(knots, kite) }
}

spec fn counts_damage(night: Night, evening: [Knot], morning: [Knot]) -> Bool {
  opaque

  are_losses_right = night.kites_lost.all_distinct(kite => kite) and every kite: Size {
    night.kites_lost.has(kite) == (is_supported(evening, kite) and not is_supported(morning, kite))
  }

  night.knots_frayed == evening.size - spared(evening, night.wind).size
    and night.knots_left == morning.size
    and are_losses_right
    and any up: List<Size> { lists_held(up, morning) and night.kites_left == up.size }
}

spec fn is_forecast(
  night: Night,
  knots: [Knot],
  today: DayNumber,
  blown: [DayNumber],
  ahead: Size,
) -> Bool {
  evening = knots_after(knots, today, blown, ahead)
  night.wind == wind_due(blown, today + ahead)
    and counts_damage(night, evening, held_knots(spared(evening, night.wind)))
}

proof fn no_draft_ties_no_knots(tree: Tree) { claim tree.knots + tree.knots_for("") == tree.knots }

proof fn all_knots_are_held(tree: Tree) { claim held_knots(tree.knots) == tree.knots }

proof fn kites_left_are_up(night: Night, evening: Tree, morning: Tree) {
  require counts_damage(night, evening.knots, morning.knots)
  claim night.kites_left == morning.kites.count(kite => kite.is_up())

  prove every up: List<Size> {
    if lists_held(up, morning.knots) { up.size == morning.kites.count(kite => kite.is_up()) }
  } by {
    counts_kites_up(up, morning.kites)
  }
}

proof fn counts_kites_up(up: [Size], kites: [Kite]) {
  require up.all_distinct(kite => kite)
  require every kite: Size { up.has(kite) == (kite < kites.size and kites[kite].is_up()) }
  decreases kites.size
  claim up.size == kites.count(kite => kite.is_up())

  if kites.size > 0 {
    last = kites.size - 1
    if up.find(last) is some(at) {
      counts_kites_up(up.without(at), kites[..last])
    } else {
      counts_kites_up(up, kites[..last])
    }
  }
}
