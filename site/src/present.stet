// Today's tree, which is the visitor's own or the practice one, and what's known of its past.
//
// A view has just two trees to choose from: this one, and `look.tree`, which is the one in the
// picture. They only differ during a look back. In both, `today` is the date that it's shown as.
import locale
import messages { DateStyle }
import ./keepsake
import ./order { OrderedTree }
import ./past { Past }
import ./practice
import ./wording

pub table Mode | label: Str {
  own          | "My tree"
  practice     | "Practice"
}

pub var mode = Mode.own
pub live tree = if @mode == :own { keepsake.tree } else { practice.tree }

// When this changes, here or in another tab, there's a new word to think of.
pub live turn = (@mode, @tree.today, @tree.kites.size)

// The order can take a search, so it isn't filled in until one of these is read.
live ordered = OrderedTree(@tree)
pub live past = Past.of(@ordered)
pub live winds_weathered = @ordered.winds_weathered()

pub fn switch_to(mode: Mode) {
  if mode == :practice { practice.plant_if_new() }
  @mode = mode
}

pub fn day_name(day: Int, style: DateStyle) -> Text {
  match @mode {
    :own => locale.date(wording.date_of(day), style)
    :practice => practice.day_name(day)
  }
}
