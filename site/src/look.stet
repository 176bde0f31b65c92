// Looking back at a past day of the tree that's on show.
import time { DayNumber }
import ./order
import ./past { Past }
import ./play

pub live ordered = order.filled_in(play.tree)
pub live past = Past.of(@ordered)

// The day is known by its date, so that it's never taken for a day of another tree.
var date: DayNumber? = none

// The number of the day that's on show, or none if that's today.
pub live day: Size? = if @date is some(date) and @past is some(past) {
  past.present.kites.find_where(kite => kite.flown_on == date)
} else {
  none
}

pub live is_on = @day is not none

pub live tree = if @day is some(day) and @past is some(past) {
  past.tree_on(day)
} else {
  play.tree
}

pub fn open(number: Size) {
  @date = play.tree.kites[number].flown_on
  play.choose(none)
}

pub fn end() {
  @date = none
  play.choose(none)
}
