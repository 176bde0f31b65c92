// The tree that's on show, and what the visitor is doing with it.
import locale
import messages { DateStyle }
import ./almanac
import ./chain
import ./keepsake
import ./look
import ./outlook { Outlook }
import ./practice
import ./restoring
import ./spelling { Spelling }
import ./tree { Kite, Tree }
import ./wording

pub table Mode | label: Str {
  own          | "My tree"
  practice     | "Practice"
}

pub var mode = Mode.own
pub live tree = if @mode == :own { keepsake.current } else { practice.current }
pub live rack = almanac.rack_on(@tree.today)
pub live can_fly = @tree.todays_kite() is none and not look.is_on

pub var draft = Spelling()
pub live word = @draft.word()
pub live refusal = @tree.refusal(@word)

// The forecast counts the draft as soon as it could be flown.
pub live week = Outlook(@tree, if @refusal is none { @word } else { "" })

// The night of the forecast whose damage is marked in the picture, where 0 is tonight.
pub var night_shown: Size = 0

pub var chosen_kite: Size? = none
pub live chosen_chain = @chosen_kite.map(kite => chain.links_from(look.tree.knots, kite)) else []

// The day may also move on, or its kite be flown, in another tab.
task start_afresh {
  restart on @mode, @tree.today, @tree.kites.size

  @draft = Spelling()
  @night_shown = 0
  if not look.is_on { @chosen_kite = none }
}

pub fn day_name(day: Int, style: DateStyle) -> Text {
  match @mode {
    :own => locale.date(wording.date_of(day), style)
    :practice => "day {@tree.blown.count(night => night < day) + 1}"
  }
}

pub fn choose(kite: Size?) { @chosen_kite = kite }

pub fn toggle_kite(kite: Size) {
  choose(if @chosen_kite == kite { none } else { kite })
}

pub fn show_night(ahead: Size) { @night_shown = ahead }

pub fn type_word(text: Str) {
  count_as_visit()
  @draft = Spelling.typed(@rack, text)
}

pub fn toggle_tile(tile: Size) {
  count_as_visit()
  @draft.toggle(@rack, tile)
}

// Spelling shows that someone is there, so tonight's wind will blow as forecast.
fn count_as_visit() {
  if @mode == :own { keepsake.visit_day_shown() }
}

// Gives away one more letter of the strongest word.
pub fn hint() {
  strongest = outlook.strongest_word(@tree) else return
  known = if strongest.starts_with(@word) { @word.size } else { 0 }
  type_word(strongest.first_bytes(known + 1))
}

pub fn fly() {
  // The page already says why a word is refused.
  (if @mode == :own { keepsake.fly(@word) } else { practice.fly(@word) }) catch _ { return }
}

// A tab that the browser restores in the background isn't a visit until someone looks at it.
task arrive {
  await wait_until_visible()
  with_gust(() => keepsake.visit_today())
}

// On a page that was left open, the wind waits until today's tree is in sight.
task bring_wind {
  run while keepsake.is_wind_due and @mode == :own and not look.is_on

  await wait_until_visible()
  with_gust(() => keepsake.blow_due_wind())
}

fn wait_until_visible() {
  while not Window.is_visible() { await Window.wait_for(["visibilitychange"]) }
}

// Shows the wind, if `save` brings one.
fn with_gust(save: fn()) {
  winds_before = keepsake.winds_blown
  save()
  if keepsake.winds_blown > winds_before { show_gust() }
}

pub fn restore(brought: Tree, agreed: [Kite]) {
  restoring.restore(brought, agreed)
  if look.is_on { look.end() }
  did_wind_blow = keepsake.current.blown.size > brought.blown.size
  if did_wind_blow and @mode == :own { show_gust() } else { show_gust.stop() }
}

pub fn switch_to(chosen: Mode) {
  if chosen == :practice { practice.plant_if_new() }
  if chosen != @mode { look.end() }
  @mode = chosen
  show_gust.stop()
}

pub fn pass_practice_night() {
  practice.pass_night()
  show_gust()
}

pub live is_gusting = show_gust.running and not look.is_on

pub fn end_gust() { show_gust.stop() }

action show_gust() {
  restart if running

  await sleep(4s)
}
