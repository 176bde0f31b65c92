// What the game's two steps do to the knots: a kite catches, and a wind blows. The tree, the
// forecast and the replay of the past all take them from here.
import ./knots { Branch, Knot, has_pair, knots_between, spared_by, unfrayed }
import ./support { held_knots, is_supported }
import ./tree { Kite }

// The knots that `word` ties as the tail of kite `number`, when those of the `kites` are `up`.
pub fn knots_tied(number: Size, word: Str, kites: [Kite], up: [Size]) -> List<Knot> {
  claim every knot: Knot {
    can_be_caught = match knot.hold {
      :branch(branch) => has_pair(branch.word, knot.pair)
      :kite(older) => up.has(older) and has_pair(kites[older].word, knot.pair)
    }

    result.has(knot) == (knot.kite == number and has_pair(word, knot.pair) and can_be_caught)
  }

  claim if up.all_distinct(kite => kite) { result.all_distinct(knot => knot) }

  var caught = List<Knot>()
  for branch in Branch.all {
    caught.append(knots_between(number, word, :branch(branch), branch.word))
  }

  for at, older in up {
    // The knots so far are on other kites, so none of this one's is there already.
    invariant every knot in caught {
      if knot.hold is :kite(other) { up[..at].has(other) }
    }

    invariant if up.all_distinct(kite => kite) { caught.all_distinct(knot => knot) }

    caught.append(knots_between(number, word, :kite(older), kites[older].word))
  }

  caught
}

// What a night leaves. The `knots` are those of the kites that are still `held`.
pub data Morning { knots_frayed: Int, held: Set<Size>, knots: List<Knot> }

pub spec fn spared(knots: [Knot], wind: u8?) -> [Knot] {
  if wind is some(letter) { spared_by(knots, letter) } else { knots }
}

// The `wind` frays the knots that have its letter, and what's then no longer held is dropped. It's
// none on a calm night.
pub fn morning_after(knots: [Knot], wind: u8?) -> Morning {
  spec left = spared(knots, wind)
  claim result.knots_frayed == knots.size - left.size and result.knots == held_knots(left)
  claim every kite: Size { result.held.has(kite) == is_supported(left, kite) }

  // The knots that are dropped held nothing, so one round is enough.
  claim every kite: Size { result.held.has(kite) == is_supported(result.knots, kite) }

  // No kite comes back, and no knot is left with a loose end.
  claim every kite in result.held { is_supported(knots, kite) }
  claim every knot in result.knots {
    if knot.hold is :kite(older) { result.held.has(older) }
  }

  whole = if wind is some(letter) { unfrayed(knots, letter) } else { knots.list() }
  held = support.supported(whole)
  kept = whole.filter(knot => held.has(knot.kite))
  proof support.more_knots_hold_more(whole, knots)
  proof support.loose_knots_hold_nothing(whole, kept)
  prove every knot in whole { support.passes_support(whole, knot) } by {
    support.every_knot_passes_support(whole, knot)
  }

  Morning { knots_frayed: knots.size - whole.size, held, knots: kept }
}
