import json
import test_tabs { open_tab, wait }
import ./samples { march }
import ./visits { come_back }

with test_tabs

// A page test can't kill its browser, so slow/killed_browser.py checks that this area is enough.
test "each change to the tree is saved at once, in the area that outlasts a killed browser" {
  var tab = open_tab("/")
  var expected = Tree(march(1))
  for word in ["DEFINE", "MARSH", "THINE"] {
    expect tab.stored(:unsent, "tree") == json.encode(expected)
    visits.fly(tab, word)
    expected.fly(word)
    expect tab.stored(:unsent, "tree") == json.encode(expected)

    expected.visit(expected.today + 1)
    if each(true, false) {
      tab = come_back(tab, 1)
    } else {
      wait(24h)
      tab.click("Begin the day")
    }
  }

  expect tab.stored(:unsent, "tree") == json.encode(expected)
}
