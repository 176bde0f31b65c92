import json
import test_tabs { css, open_blank_tab, open_tab, role, wait }
import ./browsing { come_back, fly, kites_drawn, open_on, open_with, text_of, travel_west }
import ./samples { Visit, lone_mouse, make_visit, march, mouse_and_self }
import ./tree { Tree, visited }

with test_tabs

test "the tree follows the seasons" {
  var tab = open_tab("/")
  for season in ["spring", "summer", "autumn", "winter"] {
    expect tab.attribute(css(".scenery"), "data-palette") == season
    tab = come_back(tab, 92)
  }
}

test "a night's wind blows at the next day's visit, and not at a reload" {
  tab = open_with(mouse_and_self())
  tab.reload()
  tab.reload()
  expect tab.texts(css(".ribbon")) == ["RAIN", "LEAF", "MOON", "LARK", "NEST"]
  expect kites_drawn(tab) == ["MOUSE", "SELF"] and tab.count(css(".thread")) == 2
  expect kites_drawn(come_back(tab, 1)) == []
}

test "a month away does no damage" {
  expect kites_drawn(come_back(open_with(lone_mouse()), 31)) == ["MOUSE"]
}

test "a page that's left open counts as days away" {
  tab = open_with(lone_mouse())
  wait(48h)
  tab.reload()
  expect kites_drawn(tab) == ["MOUSE"]
}

test "a first kite is flown, and is the only one until tomorrow" {
  tab = open_tab("/")
  expect text_of(tab, "#day") == "Monday, March 1, 2027" and text_of(tab, ".tile") == "DIOEESSNF"
  tab.type("Today’s word", "define")
  expect tab.has_text(css("#verdict"), "Ties 2 knots, on RAIN (IN) and NEST (NE).")
  expect tab.count(css(".thread.draft")) == 2
  tab.press("enter")
  tab.reload()
  expect kites_drawn(tab) == ["DEFINE"] and text_of(tab, "#tally") == "1 kite, held by 2 knots"
  expect tab.is_visible("DEFINE is in the tree.") and tab.count(css(".tile")) == 0
  expect tab.attribute(css(".scenery"), "data-palette") == "dusk"
    and text_of(tab, ".dusk text") == "O"
  expect text_of(come_back(tab, 1), ".tile") == "IRTSHVAME"
}

test "a word that can't be flown says why" {
  tab = open_tab("/")
  for (word, reason) in [
    ("in", "3 to 7 letters"),
    ("kite", "no K in today’s rack"),
    ("noon", "only 1 of the letter N"),
    ("finessed", "room for only 7"),
    ("nesid", "isn’t in the word list"),
    ("sod", "catch on nothing"),
  ] {
    tab.type("Today’s word", word)
    tab.press("enter")
    expect tab.has_text(css("#verdict"), reason) and tab.is_disabled("Fly this kite")
  }
}

test "tiles and keys spell the same word" {
  tab = open_tab("/")
  for place in [9, 2, 8, 5] { tab.click(css(".tile:nth-child({place})")) }
  expect tab.value("Today’s word") == "FINE" and text_of(tab, "g.draft text") == "FINE"
  expect tab.attribute(css(".tile:nth-child(4)"), "aria-pressed") == "false"

  tab.click(css(".tile", text: "I"))
  tab.press("backspace")
  tab.press("d")
  tab.press("7")
  expect tab.value("Today’s word") == "FND"

  tab.click("Shuffle")
  expect text_of(tab, ".tile") != "DIOEESSNF"
  expect tab.texts(css(".tile[aria-pressed=true]")).sorted() == ["D", "F", "N"]
  tab.click("Clear")
  tab.press("s")
  expect tab.value("Today’s word") == "S"
}

test "hints spell a word that can be flown, a letter at a time" {
  tab = open_tab("/")
  tab.type("Today’s word", "zz")
  tab.click("Hint")
  expect tab.value("Today’s word").size == 1
  for _ in 0..8 { tab.click("Hint") }
  expect tab.is_enabled("Fly this kite")
}

test "a word that's spelled before midnight can't be flown after it" {
  tab = open_with(lone_mouse())
  wait(15h - 10s)
  tab.reload()
  tab.type("Today’s word", "seal")
  wait(15s)
  tab.click("Fly this kite")
  expect kites_drawn(tab) == ["MOUSE"] and tab.value("Today’s word") == ""
  expect text_of(tab, ".tile") == "EWUAAIFLR"
}

test "the date is the visitor's own" {
  tab = open_blank_tab()
  tab.set_time_zone("Pacific/Honolulu")
  tab.visit("/")
  expect text_of(tab, "#day") == "Sunday, February 28, 2027"
}

test "back on the date of a kite that has blown away, the page says that it has gone" {
  home = open_with(mouse_and_self())
  fly(home, "elf")
  wait(16h)
  home.reload()
  tab = travel_west(home)
  expect text_of(tab, "#day") == "Saturday, March 6, 2027" and kites_drawn(tab) == []
  expect text_of(tab, ".note strong") == "ELF has blown away." and tab.count(css(".tile")) == 0
}

test "on whichever date the clock is put back to, the desk and the picture agree about its kite" {
  var grown = Tree(march(1))
  for choice in 0..12 {
    make_visit(edit grown, Visit { choice: u8(choice), gap: :next_day })
  }

  expect grown.kites.any(kite => kite.is_up()) and not grown.kites.all(kite => kite.is_up())

  kite = grown.kites[each(0..12)]
  tab = open_on(kite.flown_on, saved: json.encode(grown))
  fate = if kites_drawn(tab).has(kite.word) { "is in the tree" } else { "has blown away" }
  expect text_of(tab, ".note strong") == "{kite.word} {fate}."
}

test "the morning shows the wind once, and says what it took" {
  tab = come_back(open_with(mouse_and_self()), 1)
  expect tab.texts(css(".leaving text")) == ["MOUSE", "SELF"]
    and text_of(tab, ".gust text") == "MMMMMMMMM"
  wait(5s)
  expect tab.count(css(".gust, .leaving")) == 0
  tab.reload()
  expect tab.count(css(".gust, .leaving")) == 0
  expect text_of(tab, "#news") == "Last night’s M wind took MOUSE and SELF."
  expect text_of(come_back(tab, 1), "#news") == "Last night’s Q wind took no kite."
}

test "a visit brings its night's wind even if no kite is flown" {
  tab = come_back(come_back(open_with(lone_mouse()), 1), 9)
  expect text_of(tab, "#news")
    == "After your visit on Mar 6, the M wind took MOUSE. The air has been still since."
}

test "a tab that's loaded in the background is no visit until it's shown" {
  tab = open_with(mouse_and_self())
  tab.hide()
  wait(24h)
  tab.reload()
  expect tab.stored(:unsent, "tree") == json.encode(mouse_and_self())
  tab.show()
  expect kites_drawn(tab) == [] and tab.texts(css(".leaving text")) == ["MOUSE", "SELF"]
  expect tab.stored(:unsent, "tree") == json.encode(visited(mouse_and_self(), march(7)))
}

test "a newcomer is told what to do, and can read the rules" {
  tab = open_tab("/")
  expect tab.has_text(css("#news"), "Hang one word in this tree each day")
  tab.click("How it works")
  expect tab.is_visible("Days away do no harm.")
  expect tab.is_visible("You can leave the page open.")
  expect tab.is_visible("Look back at the tree as it was.")
  tab.click("Got it")
  expect tab.count(role(:dialog)) == 0
}

test "the page fits a small phone" {
  tab = open_tab("/")
  tab.resize(340, 700)
  tab.click("Practice")
  expect not tab.overflows_horizontally(css("html"))
  tab.click("How it works")
  expect tab.bounding_box(css("#help")).y > 0.0
}

test "nothing that's pressed at random breaks the page" {
  set_time_limit(120s)
  tab = open_with(mouse_and_self())
  tab.run_random_steps(80)
}
