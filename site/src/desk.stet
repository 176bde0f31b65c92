// The column beside the picture, where the day's kite is made.
import icons { Icon }
import locale
import ./backup_buttons { RestoreButton }
import ./composer { Composer }
import ./forecast { Forecast }
import ./gust
import ./kite_art { KiteIcon }
import ./look
import ./practice
import ./present
import ./records
import ./wording

live date = wording.date_of(look.tree.today)

live title = match present.mode {
  :own => locale.date(@date, :full)
  :practice => "{locale.date(@date, :weekday)}, practice {practice.day_name(look.tree.today)}"
}

pub view Desk() {
  <section id="desk" class="desk" tabindex="-1" aria-labelledby="day">
    <Heading/>
    if present.mode == :practice { <PracticeButtons/> }
    if present.tree.todays_kite() is some(number) {
      kite = present.tree.kites[number]
      // Today's kite can only have gone already if the clock was put back.
      fate = if kite.is_up() { "is in the tree" } else { "has blown away" }
      <div class="note" role="status">
        <KiteIcon word={kite.word} day={kite.flown_on} size={64}/>
        <p>
          <strong>"{kite.word} {fate}."</strong>
          if present.past is some(past) and records.is_fullest_yet(past, number) {
            " Your fullest tree yet."
          }
          match present.mode {
            :own => " Come back tomorrow for a new rack."
            :practice => " Go on to the next day when you like."
          }
        </p>
      </div>
    } else {
      <News/>
      <Composer/>
    }
    <Forecast/>
  </section>
}

pub view Heading() {
  <hgroup>
    <h2 id="day">{@title}</h2>
    <Tally/>
  </hgroup>
}

view Tally() {
  live kites = look.tree.kites.count(kite => kite.is_up())

  <p id="tally">
    if @kites == 0 {
      "Nothing hangs here but the ribbons on the branches."
    } else {
      "{wording.kites(@kites)}, held by {wording.knots(look.tree.knots.size)}"
    }
  </p>
}

view PracticeButtons() {
  fn pass_night() {
    practice.pass_night()
    gust.show()
  }

  <div class="practice">
    <button on.click={pass_night()}><Icon name={icons.wind}/>"Next day"</button>
    <button on.click={practice.play_days(7)}><Icon name={icons.sprout}/>"Grow a week"</button>
    <button on.click={practice.start_over()}><Icon name={icons.rotate_ccw}/>"Start over"</button>
  </div>
}

view News() {
  if present.tree.kites.is_empty() {
    <p id="news">
      "Hang one word in this tree each day. It catches wherever it shares two letters in a row with"
      " another: PINE would catch on RAIN by IN, and on NEST by NE."
    </p>
    if present.mode == :own {
      <div class="returning"><p>"Had a tree before?"</p><RestoreButton/></div>
    }
  } else if wording.morning_news(present.tree) is some(news) {
    <p id="news">{news}</p>
  }
}
