// A storage that has no room, however many tabs are open. slow/full_storage.py fills a real one.
import json
import test_tabs { BrowserTab, css, open_tab, role, wait }
import ./backup
import ./browsing {
  album, back_up, back_up_from, choose_file, expect_march_6, fly, fly_mouse_and_self, given_up,
  kites_drawn, no_room_to_restore, open_late, open_on, open_with, question, reports,
  restore_elsewhere, restore_from_album, text_of, title_and_tally, too_few,
  wait_for_a_minute_past_midnight, warnings, words_in,
}
import ./samples {
  after_its_wind, fail_just_flown, lone_mouse, march, other_tree, self_just_flown, visited_on,
}
import ./tree { Tree }

with test_tabs

test "a kite that can't be saved is reported, and leaves the last save whole" {
  tab = open_with(lone_mouse())
  tab.set_storage_full(true)
  fly(tab, "seal")
  expect tab.has_text(role(:alert), "couldn't be saved")
  expect tab.stored(:unsent, "tree") == json.encode(lone_mouse())
}

test "the new day is shown even if there's no room to save its wind" {
  tab = open_late(self_just_flown())
  tab.set_storage_full(true)
  wait_for_a_minute_past_midnight()
  expect_march_6(tab)
  expect tab.has_text(role(:alert), "couldn't be saved")
}

test "an earlier release's tree is still shown if there's no room to carry it over" {
  tab = open_on(march(5), saved: json.encode(lone_mouse()), is_full: true)
  expect kites_drawn(tab) == ["MOUSE"] and tab.has_text(role(:alert), "couldn't be saved")
}

// March 6 has come, and there was no room to save its wind.
fn full_on_march_6() -> BrowserTab {
  tab = fly_mouse_and_self()
  tab.set_storage_full(true)
  wait(24h)
  expect tab.has_text(role(:alert), "couldn't be saved")
  tab
}

test "a kite that isn't saved is named until it is, whatever was dismissed before" {
  set_time_limit(120s)
  tab = full_on_march_6()
  tab.click("Dismiss")
  expect tab.count(role(:alert)) == 0

  fly(tab, "fail")
  warning = "FAIL isn't saved, and will be lost if you close or reload this page."
  expect warnings(tab) == [warning] and not tab.is_visible("Dismiss")
  expect words_in(back_up_from(tab, ".unsaved")) == ["MOUSE", "SELF", "FAIL"]
  wait(24h)
  for mode in ["Practice", "My tree"] {
    tab.click(mode)
    expect warnings(tab) == [warning]
  }

  // The practice tree found no room either, and has a warning of its own.
  tab.click("Dismiss")
  expect warnings(tab) == [warning]
  tab.set_storage_full(false)
  fly(tab, "miles")
  expect tab.count(role(:alert)) == 0
  tab.reload()
  expect album(tab, cells: ".name") == ["MILES", "FAIL", "SELF", "MOUSE"]
}

test "once there's room, a tab saves again, though another has saved since" {
  set_time_limit(120s)
  tab = full_on_march_6()
  tab.set_storage_full(false)
  open_tab("/").close()
  fly(tab, "fail")
  expect tab.count(role(:alert)) == 0
  wait(24h)
  fly(tab, "miles")
  expect tab.count(role(:alert)) == 0

  tab.reload()
  expect text_of(tab, "#tally") == "2 kites, held by 4 knots"
  expect album(tab, cells: ".name") == ["MILES", "FAIL", "SELF", "MOUSE"]
}

test "a tab whose save failed follows another tab's kite, and offers no second one" {
  set_time_limit(120s)
  tab = full_on_march_6()
  tab.set_storage_full(false)
  fly(open_tab("/"), "fail")
  expect tab.is_visible("FAIL is in the tree.") and tab.count(css(".tile")) == 0
  expect text_of(tab, "#tally") == "3 kites, held by 3 knots" and tab.count(role(:alert)) == 0
}

test "a tab whose save failed shows the new day, without replacing another tab's tree" {
  tab = open_late(lone_mouse())
  tab.set_storage_full(true)
  fly(tab, "self")
  tab.set_storage_full(false)
  var elsewhere = lone_mouse()
  elsewhere.fly("SEAL")
  tab.store(:unsent, "tree", json.encode(elsewhere))
  wait_for_a_minute_past_midnight()
  expect title_and_tally(tab) == "Saturday, March 6, 2027: 2 kites, held by 3 knots"
  expect kites_drawn(tab) == ["MOUSE", "SEAL"]
  expect tab.stored(:unsent, "tree") == json.encode(after_its_wind(elsewhere))
}

test "an unsaved kite outlasts another tab's visit and wind, and is saved with the next kite" {
  set_time_limit(120s)
  tab = full_on_march_6()
  fly(tab, "fail")
  tab.set_storage_full(false)
  tab.hide()
  other = open_tab("/")
  wait(24h)
  other.reload()
  tab.show()
  expect album(tab, cells: ".name") == ["FAIL", "SELF", "MOUSE"]
    and album(other, cells: ".name") == ["SELF", "MOUSE"]
  expect tab.count(css("#proviso")) == 0

  fly(tab, "miles")
  expect album(other, cells: ".name") == ["MILES", "FAIL", "SELF", "MOUSE"]
  expect text_of(other, "#tally") == "2 kites, held by 4 knots"
}

test "an unsaved kite that gives way to another tab's is named, and can be restored" {
  set_time_limit(120s)
  tab = fly_mouse_and_self()
  wait(24h)
  tab.set_storage_full(true)
  fly(tab, "fail")
  tab.set_storage_full(false)
  fly(open_tab("/"), "fair")
  expect tab.is_visible("FAIR is in the tree.")
  expect warnings(tab) == [given_up("FAIL is")]

  fresh = restore_elsewhere(back_up_from(tab, ".loss"))
  expect text_of(fresh, "#tally") == "3 kites, held by 3 knots"
  expect album(fresh, cells: ".name") == ["FAIL", "SELF", "MOUSE"]
}

test "a backup has a kite that the browser had no room for" {
  tab = open_with(lone_mouse())
  tab.set_storage_full(true)
  fly(tab, "self")
  expect backup.read(back_up(tab)) == self_just_flown()
}

test "a backup that can't be saved changes nothing, then or at the next save" {
  tab = open_on(march(5))
  tab.set_storage_full(true)
  restore_from_album(tab, backup.write(self_just_flown()))
  expect reports(tab) == [no_room_to_restore()] and kites_drawn(tab) == []
  expect tab.stored(:unsent, "tree") == json.encode(Tree(march(5)))

  tab.set_storage_full(false)
  tab.click("Close the album")
  fly(tab, "leaf")
  tab.reload()
  expect kites_drawn(tab) == ["LEAF"]
}

test "a kite that couldn't be saved isn't dropped unasked, and doesn't hold up a restore" {
  tab = open_on(march(6))
  tab.set_storage_full(true)
  fly(tab, "leaf")
  restore_from_album(tab, backup.write(fail_just_flown()))
  expect question(tab).ends_with("1 would be dropped: LEAF.")
  tab.click("Replace my tree")
  expect reports(tab) == [no_room_to_restore()] and kites_drawn(tab) == ["LEAF"]

  tab.set_storage_full(false)
  choose_file(tab, backup.write(fail_just_flown()))
  tab.click("Replace my tree")
  for _ in 0..2 {
    expect kites_drawn(tab) == ["MOUSE", "SELF", "FAIL"] and tab.count(role(:alert)) == 0
    tab.reload()
  }
}

test "a tab whose own save failed still judges by another tab's save" {
  tab = open_on(march(6))
  tab.set_storage_full(true)
  fly(tab, "leaf")
  tab.set_storage_full(false)
  restore_from_album(tab, backup.write(fail_just_flown()))
  tab.store(:unsent, "tree", json.encode(other_tree(3)))
  tab.click("Replace my tree")
  expect reports(tab) == [too_few(3, 3)]
    and tab.stored(:unsent, "tree") == json.encode(other_tree(3))
}

test "a restore excuses only the kites that it asked about, and not another tab's unsaved one" {
  set_time_limit(120s)
  tab = fly_mouse_and_self()
  other = open_tab("/")
  wait(24h)
  tab.set_storage_full(true)
  fly(tab, "fail")
  tab.set_storage_full(false)

  restore_from_album(other, backup.write(visited_on([(1, "FIN"), (2, "MARSH"), (3, "THINE")])))
  other.click("Replace my tree")
  expect warnings(tab) == [given_up("FAIL is")]
  expect words_in(back_up_from(tab, ".loss")) == ["MOUSE", "SELF", "FAIL"]
}

test "once there's room, a tab saves its practice again, though another has saved since" {
  tab = open_tab("/")
  tab.click("Practice")
  tab.set_storage_full(true)
  tab.click("Next day")
  tab.set_storage_full(false)
  other = open_tab("/")
  for button in ["Practice", "Grow a week"] { other.click(button) }

  tab.click("Next day")
  expect text_of(other, "#day") == text_of(tab, "#day") and tab.count(role(:alert)) == 0
}
