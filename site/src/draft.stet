// The word that's being spelled for today's kite.
import ./almanac
import ./keepsake
import ./look
import ./outlook { Outlook }
import ./practice
import ./present
import ./spelling { Spelling }

pub live rack = almanac.rack_on(present.tree.today)
pub live can_spell = present.tree.todays_kite() is none and not look.is_on

pub var letters = Spelling()
pub live word = @letters.word()
pub live refusal = present.tree.refusal(@word)

// The forecast counts the draft as soon as it could be flown.
pub live week = Outlook(present.tree, if @refusal is none { @word } else { "" })

task clear_each_turn {
  restart on present.turn

  @letters = Spelling()
}

pub fn type_word(text: Str) {
  count_as_visit()
  @letters = Spelling.typed(@rack, text)
}

pub fn toggle_tile(tile: Size) {
  count_as_visit()
  @letters.toggle(@rack, tile)
}

// Spelling shows that someone is there, so tonight's wind will blow as forecast.
fn count_as_visit() {
  if present.mode == :own { keepsake.visit_day_shown() }
}

// Gives away one more letter of the strongest word.
pub fn hint() {
  strongest = outlook.strongest_word(present.tree) else return
  known = if strongest.starts_with(@word) { @word.size } else { 0 }
  type_word(strongest.first_bytes(known + 1))
}

pub fn fly() {
  // The page already says why a word is refused.
  (if present.mode == :own { keepsake.fly(@word) } else { practice.fly(@word) }) catch _ { return }
}
