import test_tabs { css, open_tab, role, wait }
import ./samples { lone_mouse, mouse_and_self }
import ./visits { come_back, kites_drawn, open_with }

with test_tabs

test "the tree follows the seasons" {
  var tab = open_tab("/")
  for season in ["spring", "summer", "autumn", "winter"] {
    expect tab.attribute(css(".scenery"), "data-season") == season
    tab = come_back(tab, 92)
  }
}

test "a night's wind blows at the next day's visit, and not at a reload" {
  tab = open_with(mouse_and_self())
  tab.reload()
  tab.reload()
  expect tab.texts(css(".ribbon")) == ["RAIN", "LEAF", "MOON", "LARK", "NEST"]
  expect kites_drawn(tab) == ["MOUSE", "SELF"] and tab.count(css(".thread")) == 2
  expect kites_drawn(come_back(tab, 1)) == []
}

test "a month away does no damage" {
  expect kites_drawn(come_back(open_with(lone_mouse()), 31)) == ["MOUSE"]
}

test "a page that's left open counts as days away" {
  tab = open_with(lone_mouse())
  wait(48h)
  tab.reload()
  expect kites_drawn(tab) == ["MOUSE"]
}

test "a damaged save is reported, and isn't thrown away" {
  tab = open_tab("/")
  tab.store(:local, "tree", "scribble")
  tab.reload()
  expect tab.has_text(role(:alert), "couldn't be read")
  expect tab.stored(:local, "tree") == "scribble"
}
