// What holds the chosen kite, and how long it has.
import icons { Icon }
import ./chain
import ./play
import ./wording

pub view KiteCard(number: Size) {
  live own_knots = play.tree.knots.filter(knot => chain.leaving(number, knot) is not none)

  kite = play.tree.kites.get(number) else return

  <aside class="kite-card" aria-label="About {kite.word}" aria-live="polite">
    <p class="chain">
      <b>{kite.word}</b>
      for link in play.chosen_chain {
        <span class="pair">" {link.knot.pair.text()} "</span>
        <b>{play.tree.word_on(link.to)}</b>
      }
      " branch"
    </p>
    <p class="details">
      "It has {@own_knots.size.with_noun("knot", "knots")}. {wording.fate(play.tree, play.week, number)}"
    </p>
    <button class="ghost icon" aria-label="Close" on.click={play.choose(none)}>
      <Icon name={icons.x}/>
    </button>
  </aside>
}
