// The rack, and the field in which today's word is spelled.
import icons { Icon }
import random
import ./play
import ./wording

pub view Composer() {
  <form class="composer" on.submit={play.fly()}>
    <input
      id="word"
      aria-label="Today’s word"
      aria-describedby="verdict"
      placeholder="Type, or tap the tiles"
      autocomplete="off"
      autocapitalize="characters"
      spellcheck="false"
      maxlength="12"
      value={play.word}
      on.input={play.type_word(value)}
    />
    <Rack key={play.tree.today}/>
    <p id="verdict" role="status">
      if play.refusal is some(refusal) {
        {wording.explain(refusal, play.rack)}
      } else {
        <b>{wording.catches(play.tree, play.tree.knots_for(play.word))}</b>
        " {wording.prospects(play.tree, play.week)}"
      }
    </p>
    <button class="primary" disabled={play.refusal is not none}>"Fly this kite"</button>
  </form>
}

view Rack() {
  var order = List.filled_by(play.rack.size, tile => Size(tile))

  fn shuffle() {
    var dice = random.new(Random.below(1_000_000))
    dice.shuffle(edit @order)
  }

  <div class="rack" role="group" aria-label="Today’s rack">
    for tile in @order {
      <button
        type="button"
        class="plain tile"
        aria-pressed={play.draft.has_tile(tile)}
        on.click={play.toggle_tile(tile)}
      >
        "{Char(play.rack[tile])}"
      </button>
    }
  </div>
  <div class="tools">
    <button type="button" class="ghost small" on.click={shuffle()}>
      <Icon name={icons.shuffle}/>"Shuffle"
    </button>
    <button type="button" class="ghost small" on.click={play.hint()}>
      <Icon name={icons.lightbulb}/>"Hint"
    </button>
    <button
      type="button"
      class="ghost small"
      disabled={play.word.is_empty()}
      on.click={play.type_word("")}
    >
      <Icon name={icons.eraser}/>"Clear"
    </button>
  </div>
}

// A word can be typed without first finding the field.
pub fn hear_key(press: KeyEvent) {
  if press.in_text_field or press.ctrl or press.alt or press.meta or not play.can_fly { return }
  if press.key == "Backspace" {
    play.type_word(play.word.first_bytes(max(play.word.size - 1, 0)))
  } else if press.key.bytes is ['a'..='z' | 'A'..='Z'] {
    play.type_word(play.word + press.key)
  } else {
    return
  }

  press.prevent_default()
  Window.focus("word")
}
