// A page that's left open while the date changes. A page test's clock can't be put back, so that's
// in test/clock_put_back.py.
import json
import test_tabs { css, wait }
import ./browsing {
  album, come_back, expect_march_6, fly, open_day, open_late, text_of, title_and_tally,
  wait_for_a_minute_past_midnight,
}
import ./samples {
  after_its_wind, as_first_released, done_after_its_wind, lone_mouse, march, mouse_and_self,
  self_just_flown,
}
import ./tree { Tree, visited }

with test_tabs

test "each new day is shown with no press, and its kite can be flown straight away" {
  set_time_limit(120s)
  tab = open_late(self_just_flown())
  wait_for_a_minute_past_midnight()
  expect_march_6(tab)
  fly(tab, "fail")
  expect text_of(tab, "#tally") == "3 kites, held by 3 knots"

  wait(24h)
  expect text_of(tab, "#news") == "Last night’s M wind took MOUSE and SELF."
  expect text_of(tab, "#tally") == "1 kite, held by 1 knot" and text_of(tab, ".tile") == "HLPBIMAES"
  expect album(tab) == [
    "FAIL Mar 6, 2027 In the tree 1",
    "SELF Mar 5, 2027 Blew away Mar 6, 2027 1",
    "MOUSE Mar 4, 2027 Blew away Mar 6, 2027 2",
  ]

  for button in ["Album", "Save a picture", "Close the album"] { tab.click(button) }
  picture = tab.downloads()[0]
  expect picture.name == "kites-2027-03-07.svg"
  expect ["MOUSE", "SELF", "FAIL"].filter(word => picture.text().contains(">{word}<")) == ["FAIL"]

  fly(tab, "miles")
  expect text_of(tab, "#tally") == "2 kites, held by 4 knots"
  tab.reload()
  expect text_of(tab, "#tally") == "2 kites, held by 4 knots"
}

test "a page that's left alone shows each day, but meets only the last visit's wind" {
  set_time_limit(120s)
  tab = open_late(self_just_flown())
  wait_for_a_minute_past_midnight()
  expect_march_6(tab)

  // Neither of these is a visit, so the M wind, which would take both kites, never blows.
  tab.hide()
  tab.show()
  expect album(tab).size == 2
  wait(24h)
  for _ in 0..2 {
    expect title_and_tally(tab) == "Sunday, March 7, 2027: 2 kites, held by 2 knots"
    expect text_of(tab, "#news")
      == "After your visit on Mar 5, the C wind took no kite. The air has been still since."
    tab.reload()
  }

  expect tab.stored(:unsent, "tree") == json.encode(visited(self_just_flown(), march(7)))
}

test "spelling makes a visit of the day, so its wind blows though no kite is flown" {
  tab = open_late(self_just_flown())
  wait_for_a_minute_past_midnight()
  match each("key", "tile", "hint") {
    "key" => tab.press_in("Hint", "f")
    "tile" => tab.click(css(".tile", text: "F"))
    else => tab.click("Hint")
  }

  expect tab.value("Today’s word").size == 1
  expect text_of(come_back(tab, 1), "#news") == "Last night’s M wind took MOUSE and SELF."
}

test "spelling from a rack whose day is over visits no day" {
  set_time_limit(120s)
  tab = open_late(self_just_flown())
  wait(24h + 11s)
  tab.type("Today’s word", "ale")
  expect text_of(tab, "#day") == "Saturday, March 6, 2027"
  tab.press("enter")
  expect title_and_tally(tab) == "Sunday, March 7, 2027: 2 kites, held by 2 knots"
  expect tab.stored(:unsent, "tree") == json.encode(after_its_wind(self_just_flown()))
}

test "a draft that's submitted just after midnight isn't flown, though it fits the new rack" {
  set_time_limit(120s)
  tab = open_late(self_just_flown())
  wait(24h)
  tab.reload()
  tab.type("Today’s word", "ale")
  wait(11s)
  expect text_of(tab, "#day") == "Saturday, March 6, 2027"
  tab.press("enter")
  expect title_and_tally(tab)
    == "Sunday, March 7, 2027: Nothing hangs here but the ribbons on the branches."
  expect tab.value("Today’s word") == "" and album(tab).size == 2
  fly(tab, "ale")
  expect text_of(tab, "#tally") == "1 kite, held by 1 knot"
}

test "a draft that's left overnight is cleared" {
  tab = open_late(lone_mouse())
  tab.type("Today’s word", "leaf")
  wait_for_a_minute_past_midnight()
  expect text_of(tab, ".tile") == "EWUAAIFLR" and tab.value("Today’s word") == ""
  expect tab.stored(:unsent, "tree") == json.encode(after_its_wind(lone_mouse()))
}

test "a hidden tab shows the new day, and its wind, as soon as it's brought forward" {
  tab = open_late(self_just_flown())
  tab.hide()

  // The first is too soon for the page's timer to have noticed midnight.
  wait(each(11s, 10m))
  expect tab.stored(:unsent, "tree") == json.encode(self_just_flown())
  tab.show()
  expect_march_6(tab)
  expect text_of(tab, ".gust text") == "CCCCCCCCC"
}

test "a first release's tree has its order saved with the wind that an open page brings" {
  grown = visited(done_after_its_wind(), march(2))
  tab = open_late(as_first_released(grown))
  wait_for_a_minute_past_midnight()
  expect tab.stored(:unsent, "tree") == json.encode(after_its_wind(grown))
}

test "a past day stays on show over midnight" {
  tab = open_late(self_just_flown())
  open_day(tab, "MOUSE")
  wait_for_a_minute_past_midnight()
  expect title_and_tally(tab) == "Thursday, March 4, 2027: 1 kite, held by 1 knot"
  tab.click("Back to today")
  expect_march_6(tab)
}

test "Practice keeps its day and draft over midnight" {
  tab = open_late(self_just_flown())
  tab.click("Practice")
  for _ in 0..7 { tab.click("Hint") }
  (screen, word) = (tab.screen(), tab.value("Today’s word"))
  wait_for_a_minute_past_midnight()
  expect tab.screen() == screen and tab.value("Today’s word") == word and word.size >= 3
  tab.click("My tree")
  expect_march_6(tab)
}

test "a picture that's saved while the wind is still on show has no kite that it took" {
  set_time_limit(120s)
  tab = open_late(mouse_and_self())
  fly(tab, "fail")
  tab.click("Album")
  wait(31s)
  expect tab.count(css(".leaving")) == 2
  tab.click("Save a picture")
  picture = tab.downloads()[0].text()
  expect ["MOUSE", "SELF", "FAIL"].filter(word => picture.contains(">{word}<")) == ["FAIL"]
  expect not picture.contains("gust")
}
