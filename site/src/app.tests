// The page as a whole. README.md says where each subject's tests are.
import test_tabs { css, open_tab, role }
import ./browsing { open_with }
import ./samples { mouse_and_self }

with test_tabs

test "a newcomer is told what to do, and can read the rules" {
  tab = open_tab("/")
  expect tab.has_text(css("#news"), "Hang one word in this tree each day")
  tab.click("How it works")
  expect tab.is_visible("Days away do no harm.")
  expect tab.is_visible("You can leave the page open.")
  expect tab.is_visible("Look back at the tree as it was.")
  tab.click("Got it")
  expect tab.count(role(:dialog)) == 0
}

test "the page fits a small phone" {
  tab = open_tab("/")
  tab.resize(340, 700)
  tab.click("Practice")
  expect not tab.overflows_horizontally(css("html"))
  tab.click("How it works")
  expect tab.bounding_box(css("#help")).y > 0.0
}

test "nothing that's pressed at random breaks the page" {
  set_time_limit(120s)
  tab = open_with(mouse_and_self())
  tab.run_random_steps(80)
}
