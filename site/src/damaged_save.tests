// A save that can't be read, however many tabs are open.
import json
import test_tabs { BrowserTab, css, open_tab, role, wait }
import ./backup
import ./browsing {
  back_up_from, choose_file, fly, fly_five_kites, fly_mouse_and_self, given_up, kites_drawn,
  look_back, no_room_to_restore, open_on, open_with, question, reports, restore_elsewhere,
  restore_from_album, text_of, title_and_tally, too_few, warnings,
}
import ./samples { lone_mouse, march, mouse_and_self, self_just_flown }
import ./tree { Tree }

with test_tabs

test "a damaged save is reported, and isn't thrown away" {
  sound = json.encode(mouse_and_self())
  damaged: Text =
    each("scribble", sound.replace("MOUSE", "ZZ"), sound.replace("SELF", "SELFÉÉÉÉÉÉAAAAAAA"))
  tab = open_tab("/")
  tab.store(:unsent, "tree", damaged)
  tab.reload()
  expect tab.has_text(role(:alert), "couldn't be read")
  expect tab.stored(:unsent, "tree") == damaged
  fly(tab, "fin")
  expect tab.stored(:unsent, "tree.unread") == damaged
}

test "an open page that outlives its save doesn't call its tree a new one" {
  tab = open_with(lone_mouse())
  tab.store(:unsent, "tree", "scribble")
  wait(24h)
  expect kites_drawn(tab) == ["MOUSE"]
  expect tab.has_text(role(:alert), "so this is the last copy that could be.")
}

test "however a save is damaged, it's set aside, and the page says which tree is left" {
  tab = open_with(lone_mouse())
  tab.store(:unsent, "tree", "scribble", is_heard: each(true, false))
  if each(true, false) { tab.reload() }
  if each(true, false) { wait(24h) }

  // This is in both days' racks, and catches on LEAF.
  fly(tab, "leaf")
  left = if kites_drawn(tab).has("MOUSE") { "the last copy that could be" } else { "a new one" }
  expect tab.texts(role(:alert))
    == ["The tree that was saved in this browser couldn't be read, so this is {left}."]
  expect tab.stored(:unsent, "tree.unread") == "scribble"
}

test "an earlier release's damaged save is reported once, and is left as it was" {
  tab = open_on(march(5), saved: "scribble")
  expect tab.has_text(role(:alert), "so this is a new one.")
  browsing.fly(tab, "leaf")
  tab.reload()
  expect kites_drawn(tab) == ["LEAF"] and tab.count(role(:alert)) == 0
  expect tab.stored(:local, "tree") == "scribble"
}

test "if the save is damaged later, the earlier release's tree is the last copy" {
  tab = open_on(march(5), saved: json.encode(lone_mouse()))
  tab.store(:unsent, "tree", "scribble")
  tab.reload()
  expect kites_drawn(tab) == ["MOUSE"] and tab.has_text(role(:alert), "the last copy")
}

test "a restore sets a damaged save aside, and takes its notice from every tab" {
  tab = open_on(march(5))
  tab.store(:unsent, "tree", "scribble")
  tab.reload()
  other = open_tab("/")

  tab.set_storage_full(true)
  choose_file(tab, backup.write(self_just_flown()))
  expect reports(tab) == [no_room_to_restore()] and tab.stored(:unsent, "tree") == "scribble"
  for page in [tab, other] { expect page.has_text(role(:alert), "couldn't be read") }

  tab.set_storage_full(false)
  choose_file(tab, backup.write(self_just_flown()))
  expect tab.stored(:unsent, "tree.unread") == "scribble"
  for page in [tab, other] {
    expect kites_drawn(page) == ["MOUSE", "SELF"] and page.count(role(:alert)) == 0
  }
}

test "another tab's kite doesn't take the notice of a damaged save away" {
  tab = open_on(march(5))
  tab.store(:unsent, "tree", "scribble")
  tab.reload()
  fly(open_tab("/"), "leaf")
  expect kites_drawn(tab) == ["LEAF"] and tab.has_text(role(:alert), "couldn't be read")
}

test "an open page's last copy of a damaged save isn't given up for an older backup" {
  tab = open_with(mouse_and_self())
  fly(tab, "fail")
  tab.store(:unsent, "tree", "scribble", is_heard: each(true, false))
  restore_from_album(tab, backup.write(self_just_flown()))
  expect reports(tab) == [too_few(2, 3)] and kites_drawn(tab) == ["MOUSE", "SELF", "FAIL"]
  expect tab.stored(:unsent, "tree") == "scribble"
}

// Both tabs have just been given LEAF's new tree in place of a damaged save.
fn leaf_after_damage(is_heard: Bool) -> (BrowserTab, BrowserTab) {
  first = fly_mouse_and_self()
  saved = first.stored(:unsent, "tree") else panic("nothing was saved")
  first.store(:unsent, "tree", saved.first_bytes(saved.size / 2), is_heard: is_heard)
  second = open_tab("/")
  fly(second, "leaf")
  (first, second)
}

test "the last whole copy of a tree can be restored, and a kite that's dropped by agreement isn't named" {
  (first, second) = leaf_after_damage(each(true, false))
  expect text_of(first, "#tally") == "1 kite, held by 3 knots"
    and warnings(first) == [given_up("MOUSE and SELF are")]

  file = back_up_from(first, ".loss")
  restorer = each(first, second)
  restore_from_album(restorer, file)
  expect question(restorer).ends_with("1 would be dropped: LEAF.")
  restorer.click("Replace my tree")
  for tab in [first, second] {
    expect text_of(tab, "#tally") == "2 kites, held by 2 knots" and tab.count(css(".alert")) == 0
  }
}

test "each loss is told until it's dismissed, and its backup meets no day away" {
  set_time_limit(120s)
  (tab, second) = leaf_after_damage(true)
  second.close()
  tab.store(:unsent, "tree", json.encode(Tree(march(5))))
  wait(24h)
  expect warnings(tab) == [given_up("MOUSE and SELF are"), given_up("LEAF is")]
  file = back_up_from(tab, ".loss:first-child")
  expect tab.downloads().map(saved => saved.name) == ["kite-a-day-2027-03-06.json"]

  tab.click(css(".loss:first-child button", text: "Dismiss"))
  expect warnings(tab) == [given_up("LEAF is")]
  tab.close()
  wait(24h * 14)
  expect text_of(restore_elsewhere(file), "#tally") == "2 kites, held by 2 knots"
}

test "the kites of a save that's removed are named, during a look too, until a wind saves them" {
  set_time_limit(120s)
  tab = fly_five_kites()
  tab.store(:unsent, "tree", none, is_heard: each(true, false))
  wait(1m)
  for _ in 0..2 {
    expect warnings(tab) == [
      "MOUSE, SELF, FAIL, and 2 more aren't saved, and will be lost if you close or reload this page.",
    ]
    expect text_of(tab, ".unsaved small") == "They are MOUSE, SELF, FAIL, MILES, and HOST."
    look_back(tab)
  }

  tab.click("Back to today")
  wait(24h)
  expect warnings(tab) == []
  tab.reload()
  expect title_and_tally(tab) == "Sunday, March 21, 2027: 3 kites, held by 4 knots"
}
