// The week's winds, and the kites that they'll take.
import locale
import ./chosen
import ./draft
import ./keepsake
import ./kite_art { KiteIcon }
import ./outlook { Night, Risk }
import ./present
import ./wording

const most_risks = 5

live risks = outlook.risks(present.tree)

pub view Forecast() {
  <section class="forecast" aria-labelledby="winds">
    <h3 id="winds">"Each night’s wind frays one letter"</h3>
    <div class="nights">
      for ahead, night in draft.week.nights key ahead { <NightButton ahead={ahead} night={night}/> }
    </div>
    <p id="night">{wording.night_ahead(present.tree, draft.week, chosen.night, draft.word)}</p>
    if present.mode == :own and keepsake.does_wind_need_visit {
      <p id="proviso">"Tonight’s wind blows only if you spell or reload today."</p>
    }
  </section>
  if not @risks.is_empty() { <ComingLoose key={(present.mode, present.tree.today)}/> }
}

view ComingLoose() {
  var shows_all = false
  live rest = @risks.size - most_risks

  <section aria-labelledby="loose">
    <h3 id="loose">"Coming loose"</h3>
    <ul class="risks">
      for place, risk in @risks if @shows_all or place < most_risks { <RiskRow risk={risk}/> }
    </ul>
    if @rest > 0 {
      <button class="ghost small" aria-expanded={@shows_all} on.click={@shows_all = not @shows_all}>
        if @shows_all { "Show fewer" } else { "Show {@rest} more" }
      </button>
    }
  </section>
}

view NightButton(ahead: Size, night: Night) {
  live letter = if night.wind is some(wind) { "{Char(wind)}" } else { "–" }

  <button
    class="plain night"
    class.harmful={not night.kites_lost.is_empty()}
    aria-label="The wind {wording.when(present.tree.today, ahead)}: {@letter}"
    aria-pressed={chosen.night == ahead}
    on.click={chosen.set_night(ahead)}
  >
    <small>
      if ahead == 0 {
        "Tonight"
      } else {
        {locale.date(wording.date_of(present.tree.today + ahead), :short_weekday)}
      }
    </small>
    <b>{@letter}</b>
    if not night.kites_lost.is_empty() { <span class="toll">"−{night.kites_lost.size}"</span> }
  </button>
}

view RiskRow(risk: Risk) {
  // This is later than the risk's own night if the draft has caught the kite.
  live last_night = draft.week.last_night_of(risk.kite)

  kite = present.tree.kites.get(risk.kite) else return

  <li>
    <KiteIcon word={kite.word} day={kite.flown_on} size={26}/>
    <span class="fate">
      <button class="plain" aria-label="Find {kite.word}" on.click={find(risk.kite)}>
        {kite.word}
      </button>
      if @last_night is some(night) {
        " goes {wording.when(present.tree.today, night)}"
      } else {
        " lasts the week"
      }
    </span>
    if @last_night != risk.night {
      <span class="lifeline caught">"caught!"</span>
    } else if not risk.lifelines.is_empty() {
      <span class="lifeline">"try {risk.lifelines.map(pair => pair.text()).join(", ")}"</span>
    }
  </li>
}

// On a phone, the picture is out of sight from this list.
fn find(kite: Size) {
  chosen.set_kite(kite)
  Window.scroll_into_view("frame")
}
