// Looking back at a past day of today's tree.
import time { DayNumber }
import ./chosen
import ./present
import ./restore_signal

// The day is known by its date, so that it's never taken for a day of another tree.
var date: DayNumber? = none

// The number of the day that's on show, or none if that's today.
pub live day: Size? = if @date is some(date) and present.past is some(past) {
  past.present.kites.find_where(kite => kite.flown_on == date)
} else {
  none
}

pub live is_on = @day is not none

// The tree in the picture.
pub live tree = if @day is some(day) and present.past is some(past) {
  past.tree_on(day)
} else {
  present.tree
}

pub live is_at_last = @day == present.tree.kites.size - 1

pub var is_playing = false

pub fn open(number: Size) {
  claim never uses Storage.set

  @is_playing = false
  show(present.tree.kites[number].flown_on)
}

pub fn end() {
  claim never uses Storage.set

  @is_playing = false
  show(none)
}

pub fn play_or_pause() { @is_playing = not @is_playing }

fn show(wanted: DayNumber?) {
  @date = wanted
  chosen.set_kite(none)
}

task step_on {
  run while @is_playing

  claim never uses Storage.set

  loop {
    await sleep(500ms)
    if @day is some(day) and not @is_at_last { show(present.tree.kites[day + 1].flown_on) }
    if @is_at_last { break }
  }

  @is_playing = false
}

task end_at_restore {
  restart on restore_signal.mark

  if @is_on { end() }
}

// That's how practice is seen to have been started over, in whichever tab.
task end_if_day_has_gone {
  run while @date is not none and not @is_on

  end()
}
