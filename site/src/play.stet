// The tree that's on show, and what the visitor is doing with it.
import ./almanac
import ./keepsake
import ./outlook { Outlook }
import ./spelling { Spelling }

pub live tree = keepsake.current
pub live rack = almanac.rack_on(@tree.today)
pub live can_fly = @tree.todays_kite() is none and not keepsake.is_out_of_date

pub var draft = Spelling()
pub live word = @draft.word()
pub live refusal = @tree.refusal(@word)

// The forecast counts the draft as soon as it could be flown.
pub live week = Outlook(@tree, if @refusal is none { @word } else { "" })

// The night of the forecast whose damage is marked in the picture, where 0 is tonight.
pub var night_shown: Size = 0

// The day may also move on, or its kite be flown, in another tab.
task start_afresh {
  restart on @tree.today, @tree.kites.size

  @draft = Spelling()
  @night_shown = 0
}

pub fn show_night(ahead: Size) { @night_shown = ahead }

pub fn type_word(text: Str) { @draft = Spelling.typed(@rack, text) }

pub fn toggle_tile(tile: Size) { @draft.toggle(@rack, tile) }

// Gives away one more letter of the strongest word.
pub fn hint() {
  strongest = outlook.strongest_word(@tree) else return
  known = if strongest.starts_with(@word) { @word.size } else { 0 }
  type_word(strongest.first_bytes(known + 1))
}

pub fn fly() {
  // The page already says why a word is refused.
  keepsake.fly(@word) catch _ { return }
}

// A tab that the browser restores in the background isn't a visit until someone looks at it.
task arrive {
  while not Window.is_visible() { await Window.wait_for(["visibilitychange"]) }
  visit_today()
}

pub fn visit_today() {
  winds_before = keepsake.current.blown.size
  keepsake.visit_today()
  if keepsake.current.blown.size > winds_before { show_gust() }
}

pub live is_gusting = show_gust.running

action show_gust() {
  restart if running

  await sleep(4s)
}
