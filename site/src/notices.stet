// What the visitor has to be told about saving their own tree.
import locale
import ./backup_buttons { SaveButton }
import ./keepsake
import ./recovery { Fallback }
import ./wording
import ./working_copy { Loss }

pub view Notices() {
  if recovery.fallback is some(fallback) { <Damaged fallback={fallback}/> }
  <div class="notices">
    if not keepsake.unsaved.is_empty() { <Unsaved/> }
    if keepsake.has_save_failed { <Failure/> }
    for number, loss in keepsake.losses key number {
      <GivenUp loss={loss} on.dismiss={keepsake.dismiss(number)}/>
    }
  </div>
}

view Damaged(fallback: Fallback) {
  left = match fallback {
    :new_tree => "a new one"
    :last_copy => "the last copy that could be"
  }

  <p class="alert warning" role="alert">
    "The tree that was saved in this browser couldn't be read, so this is {left}."
  </p>
}

view Failure() {
  var is_dismissed = false

  if not @is_dismissed {
    <div class="alert warning" role="alert">
      <p>"Your changes couldn't be saved on this device."</p>
      <button on.click={@is_dismissed = true}>"Dismiss"</button>
    </div>
  }
}

// This can't be dismissed.
view Unsaved() {
  live words = keepsake.unsaved.map(kite => kite.word)

  <div class="alert danger unsaved" role="alert">
    <p>{wording.not_saved(@words)}</p>
    <SaveButton/>
    <AllWords words={@words}/>
  </div>
}

view GivenUp(loss: Loss, on.dismiss) {
  live words = loss.kites.map(kite => kite.word)

  <div class="alert danger loss" role="alert">
    <p>{wording.given_up(@words)}</p>
    <SaveButton loss={loss}/>
    <button on.click={on.dismiss()}>"Dismiss"</button>
    <AllWords words={@words}/>
  </div>
}

// A sentence names only the first few.
view AllWords(words: [Text]) {
  if words.size > wording.most_names {
    <small aria-live="off">"They are {locale.list(words)}."</small>
  }
}
