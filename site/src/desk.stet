// The column beside the picture, where the day's kite is made.
import locale
import ./composer { Composer }
import ./forecast { Forecast }
import ./keepsake
import ./kite_art { KiteIcon }
import ./play
import ./wording

pub view Desk() {
  <section class="desk" tabindex="-1" aria-labelledby="day">
    <hgroup>
      <h2 id="day">{locale.date(wording.date_of(play.tree.today), :full)}</h2>
      <Tally/>
    </hgroup>
    if keepsake.is_out_of_date {
      <div class="note">
        <p>"The date has changed since you were last here."</p>
        <button class="primary" on.click={play.visit_today()}>"Begin the day"</button>
      </div>
    } else if play.tree.todays_kite() is some(number) {
      kite = play.tree.kites[number]
      <div class="note" role="status">
        <KiteIcon word={kite.word} day={kite.flown_on} size={64}/>
        <p><strong>"{kite.word} is in the tree."</strong>" Come back tomorrow for a new rack."</p>
      </div>
    } else {
      if wording.morning_news(play.tree) is some(news) { <p id="news">{news}</p> }
      <Composer/>
    }
    if not keepsake.is_out_of_date { <Forecast/> }
  </section>
}

view Tally() {
  live kites = play.tree.kites.count(kite => kite.is_up())

  <p id="tally">
    if @kites == 0 {
      "Nothing hangs here but the ribbons on the branches."
    } else {
      "{@kites.with_noun("kite", "kites")}, held by {play.tree.knots.size.with_noun("knot", "knots")}"
    }
  </p>
}
