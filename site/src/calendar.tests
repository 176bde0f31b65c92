// Which date the page shows, and what a change of date does to it. A page test's clock can't be put
// back under an open page, so that's in test/clock_put_back.py.
import json
import test_tabs { css, open_blank_tab, open_tab, wait }
import ./browsing {
  album, come_back, expect_march_6, fly, fly_mouse_and_self, kites_drawn, open_late, open_on,
  open_with, text_of, title_and_tally, travel_west, wait_for_a_minute_past_midnight,
}
import ./samples {
  Visit, after_its_wind, lone_mouse, make_visit, march, mouse_and_self, self_just_flown,
}
import ./tree { Tree, visited }

with test_tabs

test "each new day is shown with no press, and its kite can be flown straight away" {
  set_time_limit(120s)
  tab = open_late(self_just_flown())
  wait_for_a_minute_past_midnight()
  expect_march_6(tab)
  fly(tab, "fail")
  expect text_of(tab, "#tally") == "3 kites, held by 3 knots"

  wait(24h)
  expect text_of(tab, "#news") == "Last night’s M wind took MOUSE and SELF."
  expect text_of(tab, "#tally") == "1 kite, held by 1 knot" and text_of(tab, ".tile") == "HLPBIMAES"
  expect album(tab) == [
    "FAIL Mar 6, 2027 In the tree 1",
    "SELF Mar 5, 2027 Blew away Mar 6, 2027 1",
    "MOUSE Mar 4, 2027 Blew away Mar 6, 2027 2",
  ]

  for button in ["Album", "Save a picture", "Close the album"] { tab.click(button) }
  picture = tab.downloads()[0]
  expect picture.name == "kites-2027-03-07.svg"
  expect ["MOUSE", "SELF", "FAIL"].filter(word => picture.text().contains(">{word}<")) == ["FAIL"]

  fly(tab, "miles")
  expect text_of(tab, "#tally") == "2 kites, held by 4 knots"
  tab.reload()
  expect text_of(tab, "#tally") == "2 kites, held by 4 knots"
}

test "a draft that's submitted just after midnight isn't flown, though it fits the new rack" {
  set_time_limit(120s)
  tab = open_late(self_just_flown())
  wait(24h)
  tab.reload()
  tab.type("Today’s word", "ale")
  wait(11s)
  expect text_of(tab, "#day") == "Saturday, March 6, 2027"
  tab.press("enter")
  expect title_and_tally(tab)
    == "Sunday, March 7, 2027: Nothing hangs here but the ribbons on the branches."
  expect tab.value("Today’s word") == "" and album(tab).size == 2
  fly(tab, "ale")
  expect text_of(tab, "#tally") == "1 kite, held by 1 knot"
}

test "a draft that's left overnight is cleared" {
  tab = open_late(lone_mouse())
  tab.type("Today’s word", "leaf")
  wait_for_a_minute_past_midnight()
  expect text_of(tab, ".tile") == "EWUAAIFLR" and tab.value("Today’s word") == ""
  expect tab.stored(:unsent, "tree") == json.encode(after_its_wind(lone_mouse()))
}

test "a new day lets go of the kite and the night that were chosen" {
  set_time_limit(120s)
  tab = fly_mouse_and_self()
  tab.click("The wind on Saturday: M")
  tab.press_in("SELF", "enter")
  expect text_of(tab, ".chain") == "SELF SE MOUSE MO MOON branch"
  wait(24h)
  expect tab.count(css(".chain")) == 0
    and text_of(tab, ".night[aria-pressed=true] small") == "Tonight"
  expect text_of(tab, "#night") == "The wind tonight frays 1 knot with M, and takes MOUSE and SELF."
}

test "a hidden tab shows the new day, and its wind, as soon as it's brought forward" {
  tab = open_late(self_just_flown())
  tab.hide()

  // The first is too soon for the page's timer to have noticed midnight.
  wait(each(11s, 10m))
  expect tab.stored(:unsent, "tree") == json.encode(self_just_flown())
  tab.show()
  expect_march_6(tab)
  expect text_of(tab, ".gust text") == "CCCCCCCCC"
}

test "a word that's spelled before midnight can't be flown after it" {
  tab = open_with(lone_mouse())
  wait(15h - 10s)
  tab.reload()
  tab.type("Today’s word", "seal")
  wait(15s)
  tab.click("Fly this kite")
  expect kites_drawn(tab) == ["MOUSE"] and tab.value("Today’s word") == ""
  expect text_of(tab, ".tile") == "EWUAAIFLR"
}

test "the date is the visitor's own" {
  tab = open_blank_tab()
  tab.set_time_zone("Pacific/Honolulu")
  tab.visit("/")
  expect text_of(tab, "#day") == "Sunday, February 28, 2027"
}

test "back on the date of a kite that has blown away, the page says that it has gone" {
  home = open_with(mouse_and_self())
  fly(home, "elf")
  wait(16h)
  home.reload()
  tab = travel_west(home)
  expect text_of(tab, "#day") == "Saturday, March 6, 2027" and kites_drawn(tab) == []
  expect text_of(tab, ".note strong") == "ELF has blown away." and tab.count(css(".tile")) == 0
}

test "on whichever date the clock is put back to, the desk and the picture agree about its kite" {
  var grown = Tree(march(1))
  for choice in 0..12 {
    make_visit(edit grown, Visit { choice: u8(choice), gap: :next_day })
  }

  expect grown.kites.any(kite => kite.is_up()) and not grown.kites.all(kite => kite.is_up())

  kite = grown.kites[each(0..12)]
  tab = open_on(kite.flown_on, saved: json.encode(grown))
  fate = if kites_drawn(tab).has(kite.word) { "is in the tree" } else { "has blown away" }
  expect text_of(tab, ".note strong") == "{kite.word} {fate}."
}

test "the tree follows the seasons" {
  var tab = open_tab("/")
  for season in ["spring", "summer", "autumn", "winter"] {
    expect tab.attribute(css(".scenery"), "data-palette") == season
    tab = come_back(tab, 92)
  }
}

test "the morning shows the wind once, and says what it took" {
  tab = come_back(open_with(mouse_and_self()), 1)
  expect tab.texts(css(".leaving text")) == ["MOUSE", "SELF"]
    and text_of(tab, ".gust text") == "MMMMMMMMM"
  wait(5s)
  expect tab.count(css(".gust, .leaving")) == 0
  tab.reload()
  expect tab.count(css(".gust, .leaving")) == 0
  expect text_of(tab, "#news") == "Last night’s M wind took MOUSE and SELF."
  expect text_of(come_back(tab, 1), "#news") == "Last night’s Q wind took no kite."
}
