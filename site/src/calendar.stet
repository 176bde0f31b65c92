// The date that the page shows. It follows the device's clock, but only when it's told to, so the
// two can differ for a moment after midnight.
import locale
import time { DayNumber }

pub var today = read_clock()

pub fn read_clock() -> DayNumber {
  date = locale.local_date(Clock.now()) else panic("the device's clock has no date")
  date.day_number()
}

pub fn move_to(day: DayNumber) { @today = day }
