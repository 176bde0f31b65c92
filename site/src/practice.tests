import json
import test_tabs { css, open_tab, wait }
import ./browsing {
  expect_march_6, kites_drawn, open_late, open_on, open_with, text_of, title_and_tally,
  wait_for_a_minute_past_midnight,
}
import ./samples { after_its_wind, march, mouse_and_self, self_just_flown }
import ./tree { Tree }

with test_tabs

test "the practice tree starts grown, and its days pass at will" {
  tab = open_tab("/")
  tab.click("Practice")
  expect text_of(tab, "#day") == "Friday, practice day 12" and kites_drawn(tab).size > 5
  expect tab.count(css(".lifeline")) > 0

  for _ in 0..7 { tab.click("Hint") }
  word = tab.value("Today’s word")
  tab.click("Fly this kite")
  expect kites_drawn(tab).last() == word and tab.count(css(".tile")) == 0

  tab.click("Next day")
  expect text_of(tab, "#day") == "Saturday, practice day 13" and tab.count(css(".tile")) == 9
  tab.click("Grow a week")
  tab.reload()
  tab.click("Practice")
  expect text_of(tab, "#day") == "Saturday, practice day 20"
}

// README.md gives this as its example.
test "on any date, five hints spell HARES on the first practice tree" {
  tab = open_on(march(each(1, 400)))
  tab.click("Practice")
  expect title_and_tally(tab) == "Friday, practice day 12: 11 kites, held by 34 knots"
  expect text_of(tab, ".tile") == "STECRKAIH"
  for _ in 0..5 { tab.click("Hint") }
  expect tab.value("Today’s word") == "HARES"
  expect text_of(tab, "#verdict")
    == "Ties 11 knots, on LARK (AR), NEST (ES), CONES (ES), and 5 more. "
      + "Keeps CONES, CONFINE, and ONESELF up longer. It will last the week."
  tab.click("Fly this kite")
  expect text_of(tab, "#tally") == "12 kites, held by 45 knots"
}

test "starting over leaves the practice tree bare" {
  tab = open_tab("/")
  for button in ["Practice", "Start over", "My tree", "Practice"] { tab.click(button) }
  expect text_of(tab, "#day") == "Saturday, practice day 1" and kites_drawn(tab) == []
}

test "practice leaves the visitor's own tree alone" {
  tab = open_with(mouse_and_self())
  saved = tab.stored(:unsent, "tree")
  tab.type("Today’s word", "fail")
  tab.click("Practice")
  expect tab.value("Today’s word") == ""

  // Midnight doesn't interrupt it.
  wait(24h)
  for button in ["Hint", "Next day", "Grow a week", "Start over"] { tab.click(button) }
  expect tab.stored(:unsent, "tree") == saved

  // All that has happened to it is the wind of March 6.
  tab.click("My tree")
  expect tab.stored(:unsent, "tree") == json.encode(after_its_wind(mouse_and_self()))
  expect kites_drawn(tab) == [] and tab.texts(css(".leaving text")) == ["MOUSE", "SELF"]
  expect tab.stored(:local, "tree") == saved and not tab.is_visible("Next day")
}

test "a damaged practice tree is planted again, even if it's only dated at the calendar's end" {
  damaged: Text = each("scribble", json.encode(Tree(2_932_896)))
  tab = open_with(mouse_and_self())
  tab.store(:local, "practice", damaged)
  for button in ["Practice", "Next day"] { tab.click(button) }
  expect text_of(tab, "#day") == "Saturday, practice day 13"
  expect tab.stored(:unsent, "tree") == json.encode(mouse_and_self())
}

test "Practice keeps its day and draft over midnight" {
  tab = open_late(self_just_flown())
  tab.click("Practice")
  for _ in 0..7 { tab.click("Hint") }
  (screen, word) = (tab.screen(), tab.value("Today’s word"))
  wait_for_a_minute_past_midnight()
  expect tab.screen() == screen and tab.value("Today’s word") == word and word.size >= 3
  tab.click("My tree")
  expect_march_6(tab)
}
