import test_tabs { css, wait }
import ./browsing { come_back, fly, open_with, text_of }
import ./samples { lone_mouse, mouse_and_self }

with test_tabs

test "choosing a kite shows the chain that holds it" {
  tab = open_with(mouse_and_self())
  fly(tab, "fail")
  tab.click(css(".kite[aria-label=SELF] .sail"))
  expect text_of(tab, ".chain") == "SELF SE MOUSE MO MOON branch"
  expect text_of(tab, ".details") == "It has 1 knot. Without help, it blows away tonight."
  expect tab.count(css(".holding")) == 2 and text_of(tab, ".kite.dimmed text") == "FAIL"

  tab.press("escape")
  expect tab.count(css(".kite-card, .holding, .dimmed")) == 0
}

test "an old kite's chain can run through a younger one" {
  first = open_with(lone_mouse())
  fly(first, "seal")
  tab = come_back(come_back(first, 1), 1)
  tab.press_in("MOUSE", "enter")
  expect text_of(tab, ".chain") == "MOUSE SE SEAL EA LEAF branch"

  tab.click("Practice")
  expect tab.count(css(".kite-card")) == 0
}

test "a kite that's coming loose can be found from its row" {
  tab = open_with(mouse_and_self())
  tab.resize(390, 600)
  tab.click("Find MOUSE")
  wait(1s)
  expect tab.bounding_box(css("#scene")).y > -1.0
  expect text_of(tab, ".details") == "It has 2 knots. Without help, it blows away tonight."
  tab.click("Close")
  expect tab.count(css(".kite-card")) == 0
}

test "a kite that's found twice is still shown" {
  tab = open_with(mouse_and_self())
  for _ in 0..2 { tab.click("Find MOUSE") }
  expect text_of(tab, ".chain") == "MOUSE MO MOON branch"
}

test "Find shows its kite whatever came before, while the picture's own kites toggle" {
  steps = ["Find MOUSE", "Find SELF", "MOUSE", "SELF"]
  tab = open_with(mouse_and_self())
  var shown: Text? = none
  for step in [steps[each(0..4)], steps[each(0..4)]] {
    if step.strip_prefix("Find ") is some(word) {
      tab.click(step)
      shown = word
    } else {
      tab.press_in(css(".kite[aria-label={step}]"), "enter")
      shown = if shown == step { none } else { step }
    }

    expect tab.texts(css(".chain > b:first-child")).first() == shown
  }
}
