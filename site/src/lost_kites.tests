// What becomes of kites when the storage is full, the save is damaged, or tabs disagree.
import json
import test_tabs { BrowserTab, css, open_tab, role, wait }
import ./backup
import ./browsing {
  album, back_up_from, fly, fly_mouse_and_self, open_on, question, restore_elsewhere,
  restore_from_album, text_of, warnings, words_in,
}
import ./samples { march, visited_on }
import ./tree { Tree }

with test_tabs

// March 6 has come, and there was no room to save its wind.
fn full_on_march_6() -> BrowserTab {
  tab = fly_mouse_and_self()
  tab.set_storage_full(true)
  wait(24h)
  expect tab.has_text(role(:alert), "couldn't be saved")
  tab
}

test "once there's room, a tab saves again, though another has saved since" {
  set_time_limit(120s)
  tab = full_on_march_6()
  tab.set_storage_full(false)
  open_tab("/").close()
  fly(tab, "fail")
  expect tab.count(role(:alert)) == 0
  wait(24h)
  fly(tab, "miles")
  expect tab.count(role(:alert)) == 0

  tab.reload()
  expect text_of(tab, "#tally") == "2 kites, held by 4 knots"
  expect album(tab, cells: ".name") == ["MILES", "FAIL", "SELF", "MOUSE"]
}

test "a tab whose save failed follows another tab's kite, and offers no second one" {
  set_time_limit(120s)
  tab = full_on_march_6()
  tab.set_storage_full(false)
  fly(open_tab("/"), "fail")
  expect tab.is_visible("FAIL is in the tree.") and tab.count(css(".tile")) == 0
  expect text_of(tab, "#tally") == "3 kites, held by 3 knots" and tab.count(role(:alert)) == 0
}

test "an unsaved kite outlasts another tab's visit and wind, and is saved with the next kite" {
  set_time_limit(120s)
  tab = full_on_march_6()
  fly(tab, "fail")
  tab.set_storage_full(false)
  tab.hide()
  other = open_tab("/")
  wait(24h)
  other.reload()
  tab.show()
  expect album(tab, cells: ".name") == ["FAIL", "SELF", "MOUSE"]
    and album(other, cells: ".name") == ["SELF", "MOUSE"]
  expect tab.count(css("#proviso")) == 0

  fly(tab, "miles")
  expect album(other, cells: ".name") == ["MILES", "FAIL", "SELF", "MOUSE"]
  expect text_of(other, "#tally") == "2 kites, held by 4 knots"
}

test "a kite that isn't saved is named until it is, whatever was dismissed before" {
  set_time_limit(120s)
  tab = full_on_march_6()
  tab.click("Dismiss")
  expect tab.count(role(:alert)) == 0

  fly(tab, "fail")
  warning = "FAIL isn't saved, and will be lost if you close or reload this page."
  expect warnings(tab) == [warning] and not tab.is_visible("Dismiss")
  expect words_in(back_up_from(tab, ".unsaved")) == ["MOUSE", "SELF", "FAIL"]
  wait(24h)
  for mode in ["Practice", "My tree"] {
    tab.click(mode)
    expect warnings(tab) == [warning]
  }

  // The practice tree found no room either, and has a warning of its own.
  tab.click("Dismiss")
  expect warnings(tab) == [warning]
  tab.set_storage_full(false)
  fly(tab, "miles")
  expect tab.count(role(:alert)) == 0
  tab.reload()
  expect album(tab, cells: ".name") == ["MILES", "FAIL", "SELF", "MOUSE"]
}

// Both tabs have just been given LEAF's new tree in place of a damaged save.
fn leaf_after_damage(is_heard: Bool) -> (BrowserTab, BrowserTab) {
  first = fly_mouse_and_self()
  saved = first.stored(:unsent, "tree") else panic("nothing was saved")
  first.store(:unsent, "tree", saved.first_bytes(saved.size / 2), is_heard: is_heard)
  second = open_tab("/")
  fly(second, "leaf")
  (first, second)
}

fn lost(word: Str) -> Text {
  "{word} is no longer in the album, since another tab saved a different tree."
}

const lost_two =
  "MOUSE and SELF are no longer in the album, since another tab saved a different tree."

test "the last whole copy of a tree can be restored, and a kite that's dropped by agreement isn't named" {
  (first, second) = leaf_after_damage(each(true, false))
  expect text_of(first, "#tally") == "1 kite, held by 3 knots" and warnings(first) == [lost_two]

  file = back_up_from(first, ".loss")
  restorer = each(first, second)
  restore_from_album(restorer, file)
  expect question(restorer).ends_with("1 would be dropped: LEAF.")
  restorer.click("Replace my tree")
  for tab in [first, second] {
    expect text_of(tab, "#tally") == "2 kites, held by 2 knots" and tab.count(css(".alert")) == 0
  }
}

test "an unsaved kite that gives way to another tab's is named, and can be restored" {
  set_time_limit(120s)
  tab = fly_mouse_and_self()
  wait(24h)
  tab.set_storage_full(true)
  fly(tab, "fail")
  tab.set_storage_full(false)
  fly(open_tab("/"), "fair")
  expect tab.is_visible("FAIR is in the tree.")
  expect warnings(tab) == [lost("FAIL")]

  fresh = restore_elsewhere(back_up_from(tab, ".loss"))
  expect text_of(fresh, "#tally") == "3 kites, held by 3 knots"
  expect album(fresh, cells: ".name") == ["FAIL", "SELF", "MOUSE"]
}

test "each loss is told until it's dismissed, and its backup meets no day away" {
  set_time_limit(120s)
  (tab, second) = leaf_after_damage(true)
  second.close()
  tab.store(:unsent, "tree", json.encode(Tree(march(5))))
  wait(24h)
  expect warnings(tab) == [lost_two, lost("LEAF")]
  file = back_up_from(tab, ".loss:first-child")
  expect tab.downloads().map(saved => saved.name) == ["kite-a-day-2027-03-06.json"]

  tab.click(css(".loss:first-child button", text: "Dismiss"))
  expect warnings(tab) == [lost("LEAF")]
  tab.close()
  wait(24h * 14)
  expect text_of(restore_elsewhere(file), "#tally") == "2 kites, held by 2 knots"
}

test "a restore excuses only the kites that it asked about, and not another tab's unsaved one" {
  set_time_limit(120s)
  tab = fly_mouse_and_self()
  other = open_tab("/")
  wait(24h)
  tab.set_storage_full(true)
  fly(tab, "fail")
  tab.set_storage_full(false)

  restore_from_album(other, backup.write(visited_on([(1, "FIN"), (2, "MARSH"), (3, "THINE")])))
  other.click("Replace my tree")
  expect warnings(tab) == [lost("FAIL")]
  expect words_in(back_up_from(tab, ".loss")) == ["MOUSE", "SELF", "FAIL"]
}

test "a kite that was once dropped by agreement is still named if it's flown again and lost" {
  tab = open_on(march(5))
  other = open_tab("/")
  fly(tab, "leaf")
  restore_from_album(tab, backup.write(visited_on([(1, "FIN"), (2, "MARSH")])))
  for button in ["Replace my tree", "Close the album"] { tab.click(button) }
  fly(tab, "leaf")
  for page in [tab, other] { expect warnings(page) == [] }

  tab.store(:unsent, "tree", json.encode(visited_on([(1, "FIN"), (2, "MARSH"), (5, "")])))
  wait(31s)
  for page in [tab, other] { expect warnings(page) == [lost("LEAF")] }
}
