// The rack, and the field in which today's word is spelled.
import icons { Icon }
import random
import ./draft
import ./present
import ./wording

pub view Composer() {
  <form class="composer" on.submit={draft.fly()}>
    <input
      id="word"
      aria-label="Today’s word"
      aria-describedby="verdict"
      placeholder="Type, or tap the tiles"
      autocomplete="off"
      autocapitalize="characters"
      spellcheck="false"
      maxlength="12"
      value={draft.word}
      on.input={draft.type_word(value)}
    />
    <Rack key={present.tree.today}/>
    <p id="verdict" role="status">
      if draft.refusal is some(refusal) {
        {wording.explain(refusal, draft.rack)}
      } else {
        <b>{wording.catches(present.tree, present.tree.knots_for(draft.word))}</b>
        " {wording.prospects(present.tree, draft.week)}"
      }
    </p>
    <button class="primary" disabled={draft.refusal is not none}>"Fly this kite"</button>
  </form>
}

view Rack() {
  var order = List.filled_by(draft.rack.size, tile => Size(tile))

  fn shuffle() {
    var dice = random.new(Random.below(1_000_000))
    dice.shuffle(edit @order)
  }

  <div class="rack" role="group" aria-label="Today’s rack">
    for tile in @order {
      <button
        type="button"
        class="plain tile"
        aria-pressed={draft.letters.has_tile(tile)}
        on.click={draft.toggle_tile(tile)}
      >
        "{Char(draft.rack[tile])}"
      </button>
    }
  </div>
  <div class="tools">
    <button type="button" class="ghost small" on.click={shuffle()}>
      <Icon name={icons.shuffle}/>"Shuffle"
    </button>
    <button type="button" class="ghost small" on.click={draft.hint()}>
      <Icon name={icons.lightbulb}/>"Hint"
    </button>
    <button
      type="button"
      class="ghost small"
      disabled={draft.word.is_empty()}
      on.click={draft.type_word("")}
    >
      <Icon name={icons.eraser}/>"Clear"
    </button>
  </div>
}

// A word can be typed without first finding the field.
pub fn hear_key(press: KeyEvent) {
  if press.in_text_field or press.ctrl or press.alt or press.meta or not draft.can_spell { return }
  if press.key == "Backspace" {
    draft.type_word(draft.word.first_bytes(max(draft.word.size - 1, 0)))
  } else if press.key.bytes is ['a'..='z' | 'A'..='Z'] {
    draft.type_word(draft.word + press.key)
  } else {
    return
  }

  press.prevent_default()
  Window.focus("word")
}
