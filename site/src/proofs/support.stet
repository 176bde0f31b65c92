// Lemmas about chains.
part of support

spec fn leads_nowhere_new(found: Map<Size, List<Size>>, knot: Knot) -> Bool {
  match knot.hold {
    :branch(_) => found.has(knot.kite)
    :kite(older) => found.has(older) == found.has(knot.kite)
  }
}

// A chain starts among the kites that were found, and no knot leads out of them.
proof fn none_is_missed(knots: [Knot], found: Map<Size, List<Size>>) {
  require every knot in knots { leads_nowhere_new(found, knot) }
  claim every kite: Size {
    if is_supported(knots, kite) { found.has(kite) }
  }
}

pub proof fn more_knots_hold_more(fewer: [Knot], more: [Knot]) {
  require every knot in fewer { more.has(knot) }
  claim every kite: Size {
    if is_supported(fewer, kite) { is_supported(more, kite) }
  }
}

pub proof fn support_takes_a_knot(knots: [Knot]) {
  claim every kite: Size {
    if is_supported(knots, kite) {
      any knot in knots { knot.kite == kite or knot.hold == :kite(kite) }
    }
  }
}

proof fn chain_supports(knots: [Knot], row: Row, kite: Size) {
  require is_chain_to(knots, row.kites, kite)
  claim is_supported(knots, kite)
}

proof fn tie_supports(knots: [Knot], one: Size, other: Size) {
  require are_tied(knots, one, other)
  claim if is_supported(knots, one) { is_supported(knots, other) }

  prove every row: Row {
    if is_chain_to(knots, row.kites, one) { is_supported(knots, other) }
  } by {
    chain_supports(knots, Row { kites: row.kites + [other] }, other)
  }
}

// A knot's two ends are both supported, or neither is.
pub spec fn passes_support(knots: [Knot], knot: Knot) -> Bool {
  match knot.hold {
    :branch(_) => is_supported(knots, knot.kite)
    :kite(older) => is_supported(knots, older) == is_supported(knots, knot.kite)
  }
}

pub proof fn every_knot_passes_support(knots: [Knot], knot: Knot) {
  require knots.has(knot)
  claim passes_support(knots, knot)

  if knot.hold is :kite(older) {
    tie_supports(knots, older, knot.kite)
    tie_supports(knots, knot.kite, older)
  } else {
    chain_supports(knots, Row { kites: [knot.kite] }, knot.kite)
  }
}

// A new kite that catches on something that's supported is supported too, and nothing is let go.
pub proof fn joining(knots: [Knot], caught: [Knot], kite: Size) {
  require caught.size > 0 and caught[0].kite == kite
  require if caught[0].hold is :kite(older) { is_supported(knots, older) }
  claim is_supported(knots + caught, kite)
  claim every other: Size {
    if is_supported(knots, other) { is_supported(knots + caught, other) }
  }

  every_knot_passes_support(knots + caught, caught[0])
}

// Dropping the knots of unsupported kites makes no difference to the rest.
pub proof fn loose_knots_hold_nothing(all: [Knot], kept: [Knot]) {
  require every knot: Knot {
    kept.has(knot) == (all.has(knot) and is_supported(all, knot.kite))
  }

  claim every kite: Size { is_supported(kept, kite) == is_supported(all, kite) }

  more_knots_hold_more(kept, all)
  prove every row: Row {
    every kite: Size {
      if is_chain_to(all, row.kites, kite) { is_supported(kept, kite) }
    }
  } by {
    chain_is_kept(all, kept, row.kites, kite, row.kites.size - 1)
  }
}

// Every kite along a chain is supported, so none of the chain's knots is dropped.
proof fn chain_is_kept(all: [Knot], kept: [Knot], chain: [Size], kite: Size, at: Int) {
  require every knot: Knot {
    kept.has(knot) == (all.has(knot) and is_supported(all, knot.kite))
  }

  require is_chain_to(all, chain, kite) and 0 <= at < chain.size
  claim is_supported(all, chain[at]) and is_supported(kept, chain[at])

  if at == 0 {
    chain_supports(all, Row { kites: [chain[0]] }, chain[0])
  } else {
    chain_is_kept(all, kept, chain, kite, at - 1)
    tie_supports(kept, chain[at - 1], chain[at])
  }
}
