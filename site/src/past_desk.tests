import test_tabs { BrowserTab, css, open_tab }
import ./browsing {
  album, fly, kites_drawn, look_back, open_day, open_with, text_of, title_and_tally,
}
import ./samples { as_first_released, clock_put_back, five_kites, five_kites_edited }

with test_tabs

fn winds(tab: BrowserTab) -> List<Text> { tab.texts(css(".winds li")) }

test "Look back opens the first day, and Earlier, Later and the slider move between days" {
  set_time_limit(120s)
  days = [
    "Thursday, March 4, 2027: 1 kite, held by 1 knot",
    "Friday, March 5, 2027: 2 kites, held by 2 knots",
    "Saturday, March 6, 2027: 3 kites, held by 3 knots",
    "Sunday, March 7, 2027: 2 kites, held by 4 knots",
    "Saturday, March 20, 2027: 3 kites, held by 4 knots",
  ]
  tab = open_with(each(five_kites(), as_first_released(five_kites())))
  expect not tab.is_visible("The past") and tab.count(css(".forecast")) == 1
  look_back(tab)
  expect tab.is_visible("The past") and tab.count(css(".forecast, .note, dialog")) == 0
  expect title_and_tally(tab) == days[0] and tab.is_disabled("Earlier")
  for day in days[1..] {
    tab.click("Later")
    expect title_and_tally(tab) == day
  }

  expect tab.is_disabled("Later") and winds(tab) == [] and tab.is_visible("None has blown since.")
  tab.click("Earlier")
  expect title_and_tally(tab) == days[3] and tab.value("Day") == "3"
  tab.type("Day", "1")
  expect title_and_tally(tab) == days[1]
  tab.click("Back to today")
  expect tab.is_visible("HOST is in the tree.") and not tab.is_visible("The past")
}

test "a row opens its kite's day, with what it caught on and the wind that followed" {
  tab = open_with(five_kites())
  open_day(tab, "FAIL")
  expect kites_drawn(tab) == ["MOUSE", "SELF", "FAIL"] and tab.count(css(".thread")) == 3
  expect text_of(tab, "#caught") == "FAIL caught on RAIN by AI."
  expect winds(tab) == ["March 6, 2027 The M wind frayed 1 knot, and took MOUSE and SELF."]
  expect tab.count(css(".fraying, .doomed, .draft, .dusk text")) == 0
  expect tab.attribute(css(".glow"), "transform")
    == tab.attribute(css(".kite[aria-label=FAIL] > g"), "transform")

  tab.press_in("SELF", "enter")
  expect text_of(tab, ".chain") == "SELF SE MOUSE MO MOON branch"
  expect text_of(tab, ".details") == "It has 1 knot. It blew away on March 6, 2027."

  tab.click("Save a picture")
  expect tab.downloads().map(file => file.name) == ["kites-2027-03-06.svg"]
  saved = tab.downloads()[0].text()
  expect ["MOUSE", "SELF", "FAIL", "MILES", "HOST"].filter(word => saved.contains(">{word}<"))
    == ["MOUSE", "SELF", "FAIL"]
}

test "a day lists no skipped night, and a kite has the chain that held it then" {
  tab = open_with(five_kites())
  open_day(tab, "MILES")
  expect text_of(tab, "#caught") == "MILES caught on LEAF by LE, on NEST by ES, and on FAIL by IL."
  expect winds(tab) == [
    "March 7, 2027 The Q wind frayed no knot, and took no kite.",
    "March 10, 2027 The A wind frayed 1 knot, and took no kite.",
  ]
  tab.press_in("FAIL", "enter")
  expect text_of(tab, ".chain") == "FAIL AI RAIN branch"
  expect text_of(tab, ".details") == "It has 2 knots. It’s still in the tree."

  tab.click("Later")
  tab.press_in("FAIL", "enter")
  expect text_of(tab, ".chain") == "FAIL IL MILES LE LEAF branch"
}

test "the days go in the order flown, though the clock went back" {
  tab = open_with(each(clock_put_back(), as_first_released(clock_put_back())))
  look_back(tab)
  for date in ["March 4", "March 5", "March 6"] {
    expect tab.has_text(css("#day"), date) and text_of(tab, ".winds small") == "{date}, 2027"
    tab.click("Later")
  }

  expect title_and_tally(tab) == "Wednesday, March 3, 2027: 2 kites, held by 3 knots"
  expect kites_drawn(tab) == ["FAIL", "THINE"] and tab.is_disabled("Later")
}

test "a past day has its own season, whatever today's is" {
  var grown = five_kites()
  grown.visit(grown.today + 100)
  tab = open_with(grown)
  expect tab.attribute(css(".scenery"), "data-palette") == "summer"
  look_back(tab)
  expect tab.attribute(css(".scenery"), "data-palette") == "spring"
}

test "practice's past has its day numbers" {
  tab = open_tab("/")
  for button in ["Practice", "Start over", "Next day", "Grow a week"] { tab.click(button) }
  look_back(tab)
  tab.click("Later")
  expect text_of(tab, "#day") == "Monday, practice day 3"
    and text_of(tab, ".winds small") == "day 3"
  expect not tab.is_visible("Next day")
}

test "an empty album offers no days" {
  tab = open_tab("/")
  tab.click("Album")
  expect not tab.is_visible("Look back") and tab.count(css(".row-link, .record, .no-past")) == 0
}

test "a tree whose past can't be shown says so, and still plays" {
  var grown = each(five_kites_edited(), as_first_released(five_kites_edited()))
  grown.visit(grown.today + 1)
  tab = open_with(grown)
  expect text_of(tab, "#tally") == "3 kites, held by 3 knots"
  tab.click("Album")
  expect album(tab, cells: ".name") == ["HOST", "MILES", "FAIL", "SELF", "MOUSE"]
  expect tab.is_visible("This tree's past can't be shown.")
  expect not tab.is_visible("Look back") and tab.count(css(".row-link, .record")) == 0

  tab.click("Close the album")
  fly(tab, "win")
  expect text_of(tab, ".note p") == "WIN is in the tree. Come back tomorrow for a new rack."
}

test "the whole of a row opens its day, on a phone too" {
  tab = open_with(five_kites())
  tab.resize(each(390, 1280), 900)
  tab.click("Album")
  row = tab.bounding_box(css("tbody tr:nth-child(2)"))
  tab.point_at(css("tbody tr:nth-child(2)"), row.width - 20.0, row.height - 10.0)
  tab.pointer_down()
  tab.pointer_up()
  expect text_of(tab, "#day") == "Sunday, March 7, 2027"
}

test "nothing that's pressed at random in the past breaks the page" {
  set_time_limit(120s)
  tab = open_with(five_kites())
  open_day(tab, "FAIL")
  tab.run_random_steps(60)
}
