// Trees for the tests to share. They begin on Monday, March 1, 2027, as a test tab's clock does.
//
//   March   1          2          3          4          5          6          7  8  9  10 11 12 13
//   Rack    DIOEESSNF  IRTSHVAME  IHNTIEIRL  USTECODEM  RYHSREALF  EWUAAIFLR
//   Wind    O          K          J          X          C          M          Q  Z  P  A  H  B  E
import time { DayNumber }
import ./almanac
import ./dictionary
import ./order { OrderedTree }
import ./past { Past }
import ./tree { Tree, visited }

pub fn march(day: Int) -> DayNumber { 20_877 + day }

// MOUSE hangs on MOON by MO, which frays on the night of the 6th. It's the morning of the 5th.
pub fn lone_mouse() -> Tree {
  var grown = Tree(march(4))
  grown.fly("MOUSE")
  grown.visit(march(5))
  grown
}

// SELF has just been flown, and hangs on MOUSE alone, by SE.
pub fn self_just_flown() -> Tree {
  var grown = lone_mouse()
  grown.fly("SELF")
  grown
}

// It's the next morning, that of the 6th.
pub fn mouse_and_self() -> Tree {
  var grown = self_just_flown()
  grown.visit(march(6))
  grown
}

// FAIL has just been flown, on RAIN. That night's wind will take MOUSE and SELF.
pub fn fail_just_flown() -> Tree {
  var grown = mouse_and_self()
  grown.fly("FAIL")
  grown
}

// What a page saves once it's been left open past the tree's day: the wind, but no later visit.
pub fn after_its_wind(grown: Tree) -> Tree { visited(visited(grown, grown.today + 1), grown.today) }

// How long it is until the next visit.
pub table Gap  | days: Int {
  next_day     | 1
  same_day     | 0
  a_day_missed | 2
  a_month_away | 30
  a_day_back   | -1
  five_back    | -5
}

// A visit with no `choice` flies no kite.
pub data Visit { choice: u8?, gap: Gap }
pub type Visits = List<Visit> where it.size <= 40

// One of the words that could be flown now, however weak. It's none once today's kite is up.
pub fn chosen_word(grown: Tree, choice: u8) -> Text? {
  if grown.todays_kite() is not none { return none }
  rack = almanac.rack_on(grown.today)
  words = dictionary.words
  for at in 0..words.size {
    // The stride spreads small choices over the whole list.
    word = words[(Int(choice) * 4099 + at) % words.size]
    if almanac.missing_letter(rack, word) is none and grown.refusal(word) is none { return word }
  }

  panic("no word can be flown")
}

pub fn make_visit(edit grown: Tree, visit: Visit) {
  if visit.choice is some(choice) and chosen_word(grown, choice) is some(word) { grown.fly(word) }
  grown.visit(grown.today + visit.gap.days)
}

// Makes each visit in turn, which is a day of March and its word, or "" for none.
pub fn visited_on(visits: [(Int, Str)]) -> Tree {
  var grown = Tree(march(visits[0].0))
  for (day, word) in visits {
    grown.visit(march(day))
    if not word.is_empty() { grown.fly(word) }
  }

  grown
}

// MOUSE and SELF have blown away. It's March 20, and HOST has just joined FAIL and MILES.
pub fn five_kites() -> Tree {
  visited_on([(4, "MOUSE"), (5, "SELF"), (6, "FAIL"), (7, "MILES"), (10, ""), (20, "HOST")])
}

// The same, as if MILES's knot on LEAF had been cut out of its save by hand.
pub fn five_kites_edited() -> Tree {
  var saved = five_kites().stand_in()
  saved.knots.retain(knot => knot.hold != :branch(:leaf))
  Tree.from_stand_in(saved) else panic("the tree was refused")
}

// A tree on March 6 that shares no kite with those above.
pub fn other_tree(kites: Int) -> Tree {
  var grown = Tree(march(1))
  for choice in 0..kites {
    make_visit(edit grown, Visit { choice: u8(choice), gap: :next_day })
  }

  grown.visit(march(6))
  grown
}

// THINE was flown last, once the clock had been put back from March 7 to March 3.
pub fn clock_put_back() -> Tree {
  visited_on([(4, "MOUSE"), (5, "SELF"), (6, "FAIL"), (7, ""), (3, "THINE")])
}

// The first release wrote this. Visitors have such text in their browsers, so never edit it.
pub const first_release_json: Str = embed "saves/first_release.json"

// The first release didn't save `winds_before`.
pub fn as_first_released(grown: Tree) -> Tree {
  var saved = grown.stand_in()
  for edit kite in saved.kites { kite.winds_before = none }
  Tree.from_stand_in(saved) else panic("the tree was refused")
}

// DONE was flown on March 1 after that night's O wind, as only its knot at ON shows.
pub fn done_after_its_wind() -> Tree { visited_on([(1, ""), (2, ""), (1, "DONE")]) }

pub fn past_of(grown: Tree) -> Past {
  Past.of(OrderedTree(grown)) else panic("the past can't be shown")
}
