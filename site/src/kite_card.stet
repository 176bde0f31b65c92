// What holds the chosen kite, and how long it has, or on a past day what became of it.
import icons { Icon }
import ./chain
import ./chosen
import ./draft
import ./look
import ./present
import ./wording

fn fate(number: Size) -> Text {
  if not look.is_on { return wording.fate(present.tree, draft.week, number) }
  night = present.tree.kites[number].lost_on else return "It’s still in the tree."
  "It blew away on {present.day_name(night, :long)}."
}

pub view KiteCard(number: Size) {
  live own_knots = look.tree.knots.filter(knot => chain.leaving(number, knot) is not none)

  kite = look.tree.kites.get(number) else return

  <aside class="kite-card" aria-label="About {kite.word}" aria-live="polite">
    <p class="chain">
      <b>{kite.word}</b>
      for link in chosen.links {
        <span class="pair">" {link.knot.pair.text()} "</span>
        <b>{look.tree.word_on(link.to)}</b>
      }
      " branch"
    </p>
    <p class="details">"It has {wording.knots(@own_knots.size)}. {fate(number)}"</p>
    <button class="ghost icon" aria-label="Close" on.click={chosen.set_kite(none)}>
      <Icon name={icons.x}/>
    </button>
  </aside>
}
