// The way from a kite to a branch, knot by knot.
import ./knots { Hold, Knot }
import ./support

pub data Link { key knot: Knot, to: Hold }

// It's empty if the kite isn't up.
pub fn links_from(whole: [Knot], kite: Size) -> List<Link> {
  all_chains = support.chains(whole)
  row = all_chains.get(kite) else return []
  var links = List<Link>()
  for at, from in reverse row {
    link = whole.filter_map(knot => leaving(from, knot)).first_where(it => {
      if at == 0 { it.to is :branch(_) } else { it.to == :kite(row[at - 1]) }
    })

    links.push(link else panic("a chain has a gap"))
  }

  links
}

// Where the knot leads from the kite, if it's one of that kite's.
pub fn leaving(kite: Size, knot: Knot) -> Link? {
  if knot.kite == kite { return Link { knot, to: knot.hold } }
  if knot.hold == :kite(kite) { return Link { knot, to: :kite(knot.kite) } }
  none
}
