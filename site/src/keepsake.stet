// The visitor's own tree, which is saved in the browser and follows the calendar.
import locale
import storage
import time { DayNumber }
import ./tree { Tree }

var calendar_day = read_calendar()

// Of the areas, only `:unsent` keeps the last minute's saves if the browser is killed. Earlier
// releases used `:local`, so a tree that's there is taken as the start, and is left as it was.
live earlier_store = storage.slot("tree", Tree(@calendar_day))
live store = storage.slot("tree", @earlier_store.value, area: :unsent)

pub live current = @store.value

// A page that's left open doesn't visit each new day by itself, since nobody may be there. It waits
// to be asked.
pub live is_out_of_date = @current.today != @calendar_day

// What's left once the save can't be read. A page that was already open still has its own copy.
pub table Recovery | label: Str {
  new_tree         | "a new one"
  last_copy        | "the last copy that could be"
}

pub var recovery: Recovery? = none

fn read_calendar() -> DayNumber {
  date = locale.local_date(Clock.now()) else panic("the device's clock has no date")
  date.day_number()
}

pub fn visit_today() {
  claim never uses Tree.fly

  today = read_calendar()
  @calendar_day = today
  save((edit saved) => saved.visit(today))
}

// Does nothing if midnight has passed since the word was spelled.
pub fn fly(word: Str) {
  claim never uses Tree.visit

  @calendar_day = read_calendar()
  if not @is_out_of_date { save((edit saved) => saved.fly(word)) }
}

fn save<E>(change: pure fn(edit Tree) fails E) {
  @store.read_again()
  if @store.is_unreadable or (@store.found is none and @earlier_store.is_unreadable) {
    @recovery = if @current.kites.is_empty() { :new_tree } else { :last_copy }
  }

  @store.change(saved => saved.grow(change))
}

task check_calendar_regularly {
  loop {
    await sleep(30s)
    @calendar_day = read_calendar()
  }
}

// Timers stop while a device is asleep.
task check_calendar_on_return {
  loop {
    await Window.wait_for(["visibilitychange", "focus"])
    @calendar_day = read_calendar()
  }
}
