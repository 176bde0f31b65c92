import json
import test_tabs { css }
import ./browsing { come_back, open_with, text_of }
import ./outlook { Outlook }
import ./samples { lone_mouse, march, mouse_and_self }
import ./tree { Tree }

with test_tabs

test "the winds are announced a week ahead" {
  tab = open_with(lone_mouse())
  expect tab.texts(css(".night small")).join(" ") == "Tonight Sat Sun Mon Tue Wed Thu Fri"
  expect text_of(tab, ".night b") == "CMQZPAHB" and tab.is_visible("The wind next Friday: B")
  expect text_of(come_back(tab, 7), ".night:first-child b") == "B"
}

test "choosing a night shows what will have gone by its end" {
  tab = open_with(lone_mouse())
  expect text_of(tab, "#night") == "The wind tonight finds no C in any knot."
  expect tab.count(css(".fraying, .doomed")) == 0

  tab.click("The wind on Saturday: M")
  expect text_of(tab, "#night") == "The wind on Saturday frays 1 knot with M, and takes MOUSE."
  expect tab.count(css(".fraying")) == 1 and text_of(tab, ".doomed text") == "MOUSE"
  tab.click("The wind on Sunday: Q")
  expect tab.count(css(".fraying")) == 1 and text_of(tab, ".doomed text") == "MOUSE"
}

test "the forecast follows the draft" {
  tab = open_with(lone_mouse())
  expect text_of(tab, ".fate") == "MOUSE goes on Saturday" and text_of(tab, ".lifeline") == "try SE"

  tab.type("Today’s word", "self")
  expect text_of(tab, "#verdict")
    == "Ties 1 knot, on MOUSE (SE). Without help, it blows away on Saturday."
  expect text_of(tab, ".night:nth-child(2) .toll") == "−2" and text_of(tab, ".lifeline") == "try SE"

  tab.type("Today’s word", "seal")
  expect text_of(tab, "#verdict")
    == "Ties 2 knots, on LEAF (EA) and MOUSE (SE). "
      + "Keeps MOUSE up longer. Without help, it blows away on Wednesday."
  expect text_of(tab, ".night:nth-child(6) .toll") == "−2"
    and text_of(tab, ".lifeline") == "caught!"
  tab.click("The wind on Saturday: M")
  expect text_of(tab, "#night") == "The wind on Saturday frays 1 knot with M, but takes no kite."
  tab.click("The wind on Wednesday: A")
  expect text_of(tab, "#night")
    == "The wind on Wednesday frays 1 knot with A, and takes MOUSE and SEAL."
}

test "letters that aren't a word promise nothing" {
  tab = open_with(lone_mouse())
  tab.type("Today’s word", "seaf")
  expect text_of(tab, ".lifeline") == "try SE" and text_of(tab, ".toll") == "−1"
}

test "kites that no word can save are listed with no lifeline" {
  tab = open_with(mouse_and_self())
  expect tab.texts(css(".risks li")) == ["MOUSE goes tonight", "SELF goes tonight"]
}

test "when the clock is put back, a night whose wind has blown is shown as calm" {
  tab = open_with(lone_mouse())
  tab.store(:unsent, "tree", json.encode(mouse_and_self()))
  tab.reload()
  expect text_of(tab, "#day") == "Friday, March 5, 2027" and tab.is_visible("SELF is in the tree.")
  expect text_of(tab, ".night b") == "–MQZPAHB"
  expect text_of(tab, "#night") == "It will be calm tonight, since that wind has blown already."
  expect text_of(tab, ".night:nth-child(2) .toll") == "−2"
}

// The first morning of strong play on which just `count` kites are coming loose.
fn tree_with_risks(count: Int) -> Tree {
  var grown = Tree(march(1))
  while Outlook(grown).nights.sum(night => night.kites_lost.size) != count {
    outlook.play_days(edit grown, 1)
  }

  grown
}

test "beyond five, the kites that are coming loose are counted, and shown when asked for" {
  count = each(5, 6, 9)
  grown = tree_with_risks(count)
  soonest_first =
    Outlook(grown).nights.flat_map(night => night.kites_lost).map(kite => grown.kites[kite].word)
  tab = open_with(grown)
  expect tab.texts(css(".risks button")) == soonest_first[..5]
  if count == 5 {
    expect tab.count(css(".risks + button")) == 0
    return
  }

  tab.press_in("Show {count - 5} more", "enter")
  expect tab.texts(css(".risks button")) == soonest_first and tab.is_focused("Show fewer")
  tab.press("enter")
  expect tab.texts(css(".risks button")) == soonest_first[..5]
}
