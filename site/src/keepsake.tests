// When and where the visitor's tree is saved, and what becomes of another release's save.
import json
import test_tabs { open_tab, role, wait }
import ./browsing { come_back, kites_drawn, open_on, open_with }
import ./samples { after_its_wind, lone_mouse, march, mouse_and_self }
import ./tree { visited }

// A page test can't kill its browser, so slow/killed_browser.py checks that this area is enough.
test "each change to the tree is saved at once, in the area that outlasts a killed browser"
    with test_tabs {
  set_time_limit(120s)
  is_left_open = each(true, false)
  var tab = open_tab("/")
  var expected = Tree(march(1))
  expect tab.stored(:unsent, "tree") == json.encode(expected)
  for word in ["DEFINE", "MARSH", "THINE"] {
    browsing.fly(tab, word)
    expected.fly(word)
    expect tab.stored(:unsent, "tree") == json.encode(expected)

    next_morning = visited(expected, expected.today + 1)
    if is_left_open {
      wait(24h)
      expect tab.stored(:unsent, "tree") == json.encode(after_its_wind(expected))
    } else {
      tab = come_back(tab, 1)
      expect tab.stored(:unsent, "tree") == json.encode(next_morning)
    }

    expected = next_morning
  }
}

test "an earlier release's tree is carried over once, and is left as it was" with test_tabs {
  earlier = json.encode(lone_mouse())
  first = open_on(march(5), saved: earlier)
  expect first.stored(:unsent, "tree") == earlier
  browsing.fly(first, "self")
  tab = come_back(first, 1)
  expect kites_drawn(tab) == ["MOUSE", "SELF"] and tab.count(role(:alert)) == 0
  expect tab.stored(:unsent, "tree") == json.encode(mouse_and_self())
  expect tab.stored(:local, "tree") == earlier
}

test "a save that has more than this release knows of is set aside when it's replaced"
    with test_tabs {
  tab = open_with(lone_mouse())
  later = json.encode(lone_mouse()).replace(`"today"`, `"stars":3,"today"`)
  tab.store(:unsent, "tree", later)
  browsing.fly(tab, "self")
  expect come_back(tab, 1).stored(:unsent, "tree.replaced") == later
}
