import json
import test_tabs { BrowserTab, css }
import ./backup
import ./browsing { choose_file, open_on, open_with, text_of }
import ./order { OrderedTree }
import ./samples {
  Visits, as_first_released, chosen_word, five_kites, five_kites_edited, march, past_of, visited_on,
}
import ./tree { Tree }

fn records_in(tab: BrowserTab) -> List<Text> {
  tab.click("Album")
  tab.texts(css(".record"))
}

fn claims_record(tab: BrowserTab) -> Bool { tab.has_text(css(".note"), "Your fullest tree yet.") }

const records_on_the_20th: List<Text> = [
  "Fullest tree 3 kites Mar 6, 2027",
  "Longest flight 3 winds FAIL",
  "Worst wind Took 2 kites M, on Mar 6, 2027",
]

test "each record opens its day, and a tie with the fullest tree claims nothing" with test_tabs {
  tab = open_with(five_kites())
  expect not claims_record(tab) and records_in(tab) == records_on_the_20th
  tab.click(css(".record:nth-child({each(1, 2, 3)})"))
  expect text_of(tab, "#day") == "Saturday, March 6, 2027"
}

test "a tie for the longest flight goes to the kite that was flown first" with test_tabs {
  tab = open_with(visited_on([(4, "MOUSE"), (5, "SELF"), (6, "FAIL"), (7, "MILES"), (10, "")]))
  expect records_in(tab)[1] == "Longest flight 2 winds MOUSE"
  tab.click(css(".record:nth-child(2)"))
  expect text_of(tab, "#day") == "Thursday, March 4, 2027"
}

test "a first kite makes the fullest tree, but beats none" with test_tabs {
  tab = open_with(visited_on([(4, "MOUSE")]))
  expect not claims_record(tab) and records_in(tab) == ["Fullest tree 1 kite Mar 4, 2027"]
}

test "back on the date of a kite that beat the record, its note only says so if it's still true"
    with test_tabs {
  (latest, date, is_true) = each((6, 6, true), (6, 5, false), (7, 6, false))
  tab = open_with(visited_on([(4, "MOUSE"), (5, "SELF"), (6, "FAIL"), (latest, ""), (date, "")]))
  expect claims_record(tab) == is_true
}

test "a restored backup has its records and days, unless it was edited" with test_tabs {
  brought = each(five_kites(), as_first_released(five_kites()), five_kites_edited())
  tab = open_on(march(20))
  choose_file(tab, backup.write(brought))
  if brought == five_kites_edited() {
    expect text_of(tab, "#tally") == "3 kites, held by 3 knots" and records_in(tab) == []
    expect tab.is_visible("This tree's past can't be shown.") and tab.count(css("tbody tr")) == 5
  } else {
    expect records_in(tab) == records_on_the_20th and tab.count(css(".row-link")) == 5
    expect tab.stored(:unsent, "tree") == json.encode(five_kites())
  }
}

// The model notes each record as it's broken.
test "after any visits, the records are those that were seen to be set" (visits: Visits) {
  var grown = Tree(march(8)), flights = List<Int>()
  var fullest: Size? = none, most_up = 0, worst: (Size, Int)? = none, most_lost = 0
  for visit in visits {
    if visit.choice is some(choice) and chosen_word(grown, choice) is some(word) {
      grown.fly(word)
      flights.push(0)
      up = grown.kites.count(kite => kite.is_up())
      flown = past_of(grown)
      expect is_fullest_yet(flown, flights.size - 1) == (up > most_up and most_up > 0)
      if up > most_up { (fullest, most_up) = (Size(flights.size - 1), up) }
    }

    evening = copy grown
    grown.visit(grown.today + visit.gap.days)
    lost = evening.kites.count(kite => kite.is_up()) - grown.kites.count(kite => kite.is_up())
    if lost > most_lost {
      (worst, most_lost) = ((Size(flights.size - 1), Int(evening.today)), lost)
    }

    for number, kite in grown.kites {
      if grown.blown != evening.blown and kite.is_up() { flights[number] += 1 }
    }

    past = past_of(grown)
    expect fullest_tree(past) == fullest
    expect worst_wind(past).map(((day, wind)) => (day, Int(wind.night))) == worst
    expect longest_flight(OrderedTree(grown).winds_weathered())
      == flights.find_where(winds => winds > 0 and winds == flights.max())
  }
}
