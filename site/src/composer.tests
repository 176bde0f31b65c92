// Spelling a word, and flying it.
import test_tabs { css, open_tab }
import ./browsing { come_back, kites_drawn, text_of }

with test_tabs

test "a first kite is flown, and is the only one until tomorrow" {
  tab = open_tab("/")
  expect text_of(tab, "#day") == "Monday, March 1, 2027" and text_of(tab, ".tile") == "DIOEESSNF"
  tab.type("Today’s word", "define")
  expect tab.has_text(css("#verdict"), "Ties 2 knots, on RAIN (IN) and NEST (NE).")
  expect tab.count(css(".thread.draft")) == 2
  tab.press("enter")
  tab.reload()
  expect kites_drawn(tab) == ["DEFINE"] and text_of(tab, "#tally") == "1 kite, held by 2 knots"
  expect tab.is_visible("DEFINE is in the tree.") and tab.count(css(".tile")) == 0
  expect tab.attribute(css(".scenery"), "data-palette") == "dusk"
    and text_of(tab, ".dusk text") == "O"
  expect text_of(come_back(tab, 1), ".tile") == "IRTSHVAME"
}

test "a word that can't be flown says why" {
  tab = open_tab("/")
  for (word, reason) in [
    ("in", "3 to 7 letters"),
    ("kite", "no K in today’s rack"),
    ("noon", "only 1 of the letter N"),
    ("finessed", "room for only 7"),
    ("nesid", "isn’t in the word list"),
    ("sod", "catch on nothing"),
  ] {
    tab.type("Today’s word", word)
    tab.press("enter")
    expect tab.has_text(css("#verdict"), reason) and tab.is_disabled("Fly this kite")
  }
}

test "tiles and keys spell the same word" {
  tab = open_tab("/")
  for place in [9, 2, 8, 5] { tab.click(css(".tile:nth-child({place})")) }
  expect tab.value("Today’s word") == "FINE" and text_of(tab, "g.draft text") == "FINE"
  expect tab.attribute(css(".tile:nth-child(4)"), "aria-pressed") == "false"

  tab.click(css(".tile", text: "I"))
  tab.press("backspace")
  tab.press("d")
  tab.press("7")
  expect tab.value("Today’s word") == "FND"

  tab.click("Shuffle")
  expect text_of(tab, ".tile") != "DIOEESSNF"
  expect tab.texts(css(".tile[aria-pressed=true]")).sorted() == ["D", "F", "N"]
  tab.click("Clear")
  tab.press("s")
  expect tab.value("Today’s word") == "S"
}

test "hints spell a word that can be flown, a letter at a time" {
  tab = open_tab("/")
  tab.type("Today’s word", "zz")
  tab.click("Hint")
  expect tab.value("Today’s word").size == 1
  for _ in 0..8 { tab.click("Hint") }
  expect tab.is_enabled("Fly this kite")
}
