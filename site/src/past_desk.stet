// The column beside the picture, while that shows a past day.
import icons { Icon }
import ./desk { Heading }
import ./kite_art { KiteIcon }
import ./look
import ./past { Day }
import ./present
import ./replay { Wind }
import ./scene { PictureButton }
import ./wording

pub view PastDesk() {
  past = present.past else return
  number = look.day else return
  kite = look.tree.kites[number]

  <section class="past-desk" aria-labelledby="day">
    <Controls number={number} last={past.days.size - 1}/>
    <div aria-live={if look.is_playing { "off" } else { "polite" }}>
      <Heading/>
    </div>
    <div class="caught">
      <KiteIcon word={kite.word} day={kite.flown_on} size={48}/>
      <p id="caught">{wording.caught_on(look.tree, number)}</p>
    </div>
    <PictureButton/>
    <Winds day={past.days[number]}/>
  </section>
}

view Controls(number: Size, last: Size) {
  // It's only looking.
  claim never uses Storage.set

  // A button that can no longer be pressed can't keep the focus.
  task pass_focus_on {
    restart on number

    await next_draw()
    if Window.find(".steps :disabled", "").any(((_, has_focus)) => has_focus) {
      Window.focus("days")
    }
  }

  <div class="controls" role="group" aria-labelledby="looking">
    <header>
      <b id="looking"><Icon name={icons.history}/>"Looking back"</b>
      <button
        class="primary"
        on.click={
          look.end()
          Window.focus("desk")
        }
      >
        "Back to today"
      </button>
    </header>
    <input
      id="days"
      type="range"
      aria-label="Day"
      aria-valuetext="{present.day_name(look.tree.today, :long)}, {look.tree.kites[number].word}"
      min="0"
      max={last}
      value={number}
      on.input={look.open(value)}
    />
    <div class="steps">
      <button disabled={number == 0} on.click={look.open(number - 1)}>
        <Icon name={icons.chevron_left}/>"Earlier"
      </button>
      <button disabled={look.is_at_last} on.click={look.play_or_pause()}>
        if look.is_playing {
          <Icon name={icons.pause}/>"Pause"
        } else {
          <Icon name={icons.play}/>"Play"
        }
      </button>
      <button disabled={look.is_at_last} on.click={look.open(number + 1)}>
        "Later"<Icon name={icons.chevron_right}/>
      </button>
    </div>
  </div>
}

view Winds(day: Day) {
  <section aria-labelledby="blew">
    <h3 id="blew">"The winds that followed"</h3>
    if day.winds.is_empty() {
      <p class="calm">
        if look.is_at_last { "None has blown since." } else { "None blew before the next kite." }
      </p>
    } else {
      <ul class="winds">
        for wind in day.winds { <WindRow wind={wind}/> }
      </ul>
    }
  </section>
}

view WindRow(wind: Wind) {
  <li>
    <small>{present.day_name(wind.night, :long)}</small>
    <p>{wording.wind_that_blew(look.tree, wind)}</p>
  </li>
}
