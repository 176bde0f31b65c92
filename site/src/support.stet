// Which kites are joined to a branch, and by what chain.
import ./knots { Knot }

part proofs/support

pub spec fn is_on_branch(knots: [Knot], kite: Size) -> Bool {
  any knot in knots { knot.kite == kite and knot.hold is :branch(_) }
}

pub spec fn are_tied(knots: [Knot], one: Size, other: Size) -> Bool {
  any knot in knots {
    (knot.kite == one and knot.hold == :kite(other))
      or (knot.kite == other and knot.hold == :kite(one))
  }
}

// A chain is a row of kites. The first is tied to a branch, and each of the rest to the one before.
pub spec fn is_chain_to(knots: [Knot], chain: [Size], kite: Size) -> Bool {
  chain.size > 0
    and is_on_branch(knots, chain[0])
    and chain[chain.size - 1] == kite
    and every at in 1..chain.size { are_tied(knots, chain[at - 1], chain[at]) }
}

// Unlike a List, this has no limit on its length.
pub spec data Row { kites: [Size] }

pub spec fn is_supported(knots: [Knot], kite: Size) -> Bool {
  any row: Row { is_chain_to(knots, row.kites, kite) }
}

pub spec fn held_knots(knots: [Knot]) -> [Knot] {
  knots.filter(knot => is_supported(knots, knot.kite))
}

// Finds a chain for each kite that has one.
pub fn chains(knots: [Knot]) -> Map<Size, List<Size>> {
  claim every kite, chain in result { is_chain_to(knots, chain, kite) }
  claim every kite: Size { result.has(kite) == is_supported(knots, kite) }

  var found = Map<Size, List<Size>>()
  loop {
    invariant every kite, chain in found { is_chain_to(knots, chain, kite) }

    // Each round reaches one knot further from the branches, so the chains are the shortest.
    reached = knots.filter_map(knot => reach(found, knot))
    if reached.is_empty() { break }
    for (kite, chain) in reached { found[kite] = chain }
  }

  proof none_is_missed(knots, found)
  found
}

// The kites that have a chain. This is quicker than finding their chains.
pub fn supported(knots: [Knot]) -> Set<Size> {
  claim every kite: Size { result.has(kite) == is_supported(knots, kite) }

  var found = Set<Size>()
  loop {
    invariant every kite in found { is_supported(knots, kite) }

    var is_complete = true
    for at, knot in knots {
      invariant every kite in found { is_supported(knots, kite) }
      invariant if is_complete {
        every done in knots[..at] { not joins_more(found, done) }
      }

      proof every_knot_passes_support(knots, knot)
      if joins_more(found, knot) {
        _ = found.add(knot.kite)
        if knot.hold is :kite(older) { _ = found.add(older) }
        is_complete = false
      }
    }

    if is_complete { return found }
  }
}

fn joins_more(found: Set<Size>, knot: Knot) -> Bool {
  match knot.hold {
    :branch(_) => not found.has(knot.kite)
    :kite(older) => found.has(older) != found.has(knot.kite)
  }
}

// The kite that `knot` adds to those that have been found, if any, and its chain.
fn reach(found: Map<Size, List<Size>>, knot: Knot) -> (Size, List<Size>)? {
  match knot.hold {
    :branch(_) if not found.has(knot.kite) => (knot.kite, [knot.kite])
    :kite(older) if not found.has(knot.kite) => (knot.kite, (try found.get(older)) + [knot.kite])
    :kite(older) if not found.has(older) => (older, (try found.get(knot.kite)) + [older])
    else => none
  }
}
