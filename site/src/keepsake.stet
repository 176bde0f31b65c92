// The visitor's own tree, which is saved in the browser and follows the calendar.
import locale
import storage
import time { DayNumber }
import ./tree { Tree }

var calendar_day = read_calendar()
live store = storage.slot("tree", Tree(@calendar_day))

pub live current = @store.value

// A page that's left open doesn't visit each new day by itself, since nobody may be there. It waits
// to be asked.
pub live is_out_of_date = @current.today != @calendar_day

pub var was_unreadable = false

fn read_calendar() -> DayNumber {
  date = locale.local_date(Clock.now()) else panic("the device's clock has no date")
  date.day_number()
}

pub fn visit_today() {
  today = read_calendar()
  @calendar_day = today
  if @store.is_unreadable { @was_unreadable = true }
  @store.change(saved => saved.visit(today))
}

// Does nothing if midnight has passed since the word was spelled.
pub fn fly(word: Str) {
  @calendar_day = read_calendar()
  if not @is_out_of_date { @store.change(saved => saved.fly(word)) }
}

task check_calendar_regularly {
  loop {
    await sleep(30s)
    @calendar_day = read_calendar()
  }
}

// Timers stop while a device is asleep.
task check_calendar_on_return {
  loop {
    await Window.wait_for(["visibilitychange", "focus"])
    @calendar_day = read_calendar()
  }
}
