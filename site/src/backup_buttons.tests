import json
import test_tabs { BrowserTab, css, open_tab, role, wait }
import ./browsing {
  album, back_up, choose_file, come_back, fly, kites_drawn, open_on, open_with, question, reports,
  restore_from_album, text_of,
}
import ./samples {
  Visit, after_its_wind, as_first_released, done_after_its_wind, fail_just_flown, lone_mouse,
  make_visit, march, mouse_and_self, self_just_flown, visited_on,
}
import ./tree { Tree, visited }

with test_tabs

const unreadable = "That file isn't a backup that can be read."
const unsaved = "The backup couldn't be saved in this browser, so your tree is as it was."
const restored_two = "Your tree was restored. Its album has 2 kites."

fn too_few(in_backup: Int, in_album: Int) -> Text {
  "The backup has {in_backup} kites, and this album has {in_album}. A backup is only restored if it has more."
}

// What the open album and the page behind it show, once SELF's day is restored on March 20.
fn expect_self_restored_on_the_20th(tab: BrowserTab) {
  expect reports(tab) == [restored_two] and text_of(tab, "#tally") == "2 kites, held by 2 knots"
  expect album(tab) == ["SELF Mar 5, 2027 In the tree 1", "MOUSE Mar 4, 2027 In the tree 2"]
  expect text_of(tab, ".gust text") == "CCCCCCCCC"
  tab.click("Close the album")
  fly(tab, "hose")
  expect kites_drawn(tab) == ["MOUSE", "SELF", "HOSE"]
}

test "a backup is one file, which is named for the date on show, and has the last visit's tree" {
  tab = open_with(lone_mouse())
  fly(tab, "self")
  wait(16h)
  expect backup.read(back_up(tab)) == after_its_wind(self_just_flown())
  expect tab.downloads().map(file => file.name) == ["kite-a-day-2027-03-06.json"]
  expect tab.stored(:unsent, "tree") == json.encode(after_its_wind(self_just_flown()))
}

test "a backup has no draft, and leaves it to be flown" {
  tab = open_with(mouse_and_self())
  tab.type("Today’s word", "fail")
  expect backup.read(back_up(tab)) == mouse_and_self()
  expect tab.value("Today’s word") == "FAIL"
}

test "a backup has a kite that the browser had no room for" {
  tab = open_with(lone_mouse())
  tab.set_storage_full(true)
  fly(tab, "self")
  expect backup.read(back_up(tab)) == self_just_flown()
}

test "only the visitor's own album says where the tree is kept, and offers backups" {
  (mode, is_own) = each(("My tree", true), ("Practice", false))
  tab = open_tab("/")
  for button in [mode, "Album"] { tab.click(button) }
  expect tab.is_visible("Your tree is kept only in this browser.") == is_own
  expect tab.texts(css(".album button")).filter(label => label.contains("backup")).join(", ")
    == if is_own { "Save a backup, Restore a backup" } else { "" }
}

test "a backup that's restored days later meets only the wind of its own date" {
  tab = open_on(march(20))
  tab.type("Today’s word", "hose")
  expect tab.is_disabled("Fly this kite")
  restore_from_album(tab, backup.write(self_just_flown()))
  expect_self_restored_on_the_20th(tab)
}

test "the wind of a backup's own date can take its kites" {
  tab = open_on(march(20))
  restore_from_album(tab, backup.write(mouse_and_self()))
  expect reports(tab) == [restored_two]
  expect album(tab)
    == ["SELF Mar 5, 2027 Blew away Mar 6, 2027 1", "MOUSE Mar 4, 2027 Blew away Mar 6, 2027 2"]
}

test "a backup from a later date meets no wind" {
  tab = open_on(march(2))
  restore_from_album(tab, backup.write(mouse_and_self()))
  expect text_of(tab, "#day") == "Tuesday, March 2, 2027" and kites_drawn(tab) == ["MOUSE", "SELF"]
  expect tab.count(css(".gust")) == 0
}

test "a backup is refused unless it has more kites, and a later one is taken without asking" {
  set_time_limit(120s)
  home = open_with(self_just_flown())
  phone = open_tab("/", browser: "phone")
  restore_from_album(phone, back_up(home))
  wait(24h)
  home.reload()
  phone.reload()

  two_kites = back_up(home)
  restore_from_album(home, two_kites)
  expect reports(home) == [too_few(2, 2)]
  home.click("Close the album")
  fly(home, "fail")
  restore_from_album(home, two_kites)
  expect reports(home) == [too_few(2, 3)] and text_of(home, "#tally") == "3 kites, held by 3 knots"
  home.click("Close the album")

  restore_from_album(phone, back_up(home))
  expect reports(phone) == ["Your tree was restored. Its album has 3 kites."]
  expect text_of(phone, "#tally") == "3 kites, held by 3 knots"
  expect phone.is_visible("FAIL is in the tree.")
}

test "the page asks before it drops a kite, and the same file can be chosen again" {
  tab = open_on(march(20))
  fly(tab, "host")
  saved = tab.stored(:unsent, "tree")
  restore_from_album(tab, backup.write(self_just_flown()))
  expect question(tab)
    == "The backup has 2 kites, and this album has 1. Of yours, 1 would be dropped: HOST."
  if each(true, false) { tab.click("Cancel") } else { tab.press("escape") }
  expect kites_drawn(tab) == ["HOST"] and tab.stored(:unsent, "tree") == saved
  expect reports(tab) == []

  choose_file(tab, backup.write(self_just_flown()))
  tab.click("Replace my tree")
  expect_self_restored_on_the_20th(tab)
}

test "a kite that another tab flies while the page is asking can get the backup refused" {
  tab = open_on(march(20))
  fly(tab, "host")
  restore_from_album(tab, backup.write(self_just_flown()))
  wait(24h)
  other = open_tab("/")
  for _ in 0..7 { other.click("Hint") }
  other.click("Fly this kite")
  saved = other.stored(:unsent, "tree")

  tab.click("Replace my tree")
  expect reports(tab) == [too_few(2, 2)] and tab.stored(:unsent, "tree") == saved
  expect album(tab, cells: ".name").size == 2 and kites_drawn(tab) == kites_drawn(other)
}

test "a file that isn't a sound backup is refused, and changes nothing" {
  set_time_limit(120s)
  tab = open_on(march(5))
  saved = tab.stored(:unsent, "tree")
  for button in ["Album", "Save a picture"] { tab.click(button) }

  sound = backup.write(self_just_flown())
  files: List<List<u8>> = [
    [],
    tab.downloads()[0].body,
    concat([sound.first_bytes(sound.size / 2)]),
    concat([sound.replace("MOUSE", "MOUZE")]),
    [0xff, 0xd8, 0xff],
  ]
  for contents in files {
    choose_file(tab, contents)
    expect reports(tab) == [unreadable] and tab.stored(:unsent, "tree") == saved
    tab.click("OK")
  }
}

test "a backup that can't be saved changes nothing, then or at the next save" {
  tab = open_on(march(5))
  tab.set_storage_full(true)
  restore_from_album(tab, backup.write(self_just_flown()))
  expect reports(tab) == [unsaved] and kites_drawn(tab) == []
  expect tab.stored(:unsent, "tree") == json.encode(Tree(march(5)))

  tab.set_storage_full(false)
  tab.click("Close the album")
  fly(tab, "leaf")
  tab.reload()
  expect kites_drawn(tab) == ["LEAF"]
}

test "a lost tree is restored from beside the welcome, with that day's kite still flown" {
  tab = open_on(march(5))
  choose_file(tab, backup.write(self_just_flown()))
  expect reports(tab) == [restored_two] and tab.count(css("dialog, .gust")) == 0
  for _ in 0..2 {
    expect text_of(tab, "#tally") == "2 kites, held by 2 knots" and tab.count(css(".tile")) == 0
    expect tab.is_visible("SELF is in the tree.")
    expect tab.stored(:unsent, "tree") == json.encode(self_just_flown())
    tab.reload()
  }
}

test "the welcome offers a restore only while the visitor's own album is empty" {
  tab = open_tab("/")
  expect tab.is_visible("Restore a backup")
  for button in ["Practice", "Start over"] { tab.click(button) }
  expect tab.has_text(css("#news"), "Hang one word") and not tab.is_visible("Restore a backup")
  tab.click("My tree")
  fly(tab, "fin")
  expect not come_back(tab, 1).is_visible("Restore a backup")
}

test "a restore can be asked for, agreed to and acknowledged by keyboard, on a small phone" {
  set_time_limit(120s)
  tab = open_on(march(20))
  tab.resize(340, 700)
  expect not tab.overflows_horizontally(css("html"))
  fly(tab, "host")
  tab.press_in("Album", "enter")
  for _ in 0..3 { tab.press("tab") }
  tab.press("enter")
  expect tab.downloads().map(file => file.name) == ["kite-a-day-2027-03-20.json"]
  tab.press("tab")
  expect tab.is_focused("Restore a backup") and not tab.overflows_horizontally(css(".album"))

  choose_file(tab, backup.write(self_just_flown()))
  expect tab.is_focused("Cancel") and not tab.overflows_horizontally(css("dialog.confirm"))
  tab.press("tab")
  tab.press("enter")
  expect reports(tab) == [restored_two] and tab.is_focused("Restore a backup")
  tab.press("f8")
  tab.press("enter")
  expect reports(tab) == []
}

// A tree on March 6 that shares no kite with the backups.
fn other_tree(kites: Int) -> Text {
  var grown = Tree(march(1))
  for choice in 0..kites {
    make_visit(edit grown, Visit { choice: u8(choice), gap: :next_day })
  }

  grown.visit(march(6))
  json.encode(grown)
}

test "a tab that missed another's kites judges by the newest save" {
  tab = open_on(march(6))
  tab.store(:unsent, "tree", other_tree(3), is_heard: false)
  choose_file(tab, backup.write(fail_just_flown()))
  expect reports(tab) == [too_few(3, 3)] and tab.stored(:unsent, "tree") == other_tree(3)
}

test "agreeing to drop one kite drops no other, so the page asks again" {
  tab = open_on(march(6))
  fly(tab, "leaf")
  restore_from_album(tab, backup.write(fail_just_flown()))
  tab.store(:unsent, "tree", other_tree(2), is_heard: each(true, false))
  tab.click("Replace my tree")
  expect question(tab)
    .starts_with("The backup has 3 kites, and this album has 2. Of yours, 2 would")
  expect tab.stored(:unsent, "tree") == other_tree(2)
  tab.click("Replace my tree")
  expect kites_drawn(tab) == ["MOUSE", "SELF", "FAIL"]
}

test "a kite that couldn't be saved isn't dropped unasked, and doesn't hold up a restore" {
  tab = open_on(march(6))
  tab.set_storage_full(true)
  fly(tab, "leaf")
  restore_from_album(tab, backup.write(fail_just_flown()))
  expect question(tab).ends_with("1 would be dropped: LEAF.")
  tab.click("Replace my tree")
  expect reports(tab) == [unsaved] and kites_drawn(tab) == ["LEAF"]

  tab.set_storage_full(false)
  choose_file(tab, backup.write(fail_just_flown()))
  tab.click("Replace my tree")
  for _ in 0..2 {
    expect kites_drawn(tab) == ["MOUSE", "SELF", "FAIL"] and tab.count(role(:alert)) == 0
    tab.reload()
  }
}

test "a tab whose own save failed still judges by another tab's save" {
  tab = open_on(march(6))
  tab.set_storage_full(true)
  fly(tab, "leaf")
  tab.set_storage_full(false)
  restore_from_album(tab, backup.write(fail_just_flown()))
  tab.store(:unsent, "tree", other_tree(3))
  tab.click("Replace my tree")
  expect reports(tab) == [too_few(3, 3)] and tab.stored(:unsent, "tree") == other_tree(3)
}

test "a restore visits the date on which it's agreed to, and a canceled one visits none" {
  tab = open_on(march(20))
  fly(tab, "host")
  wait(15h - 10s)
  restore_from_album(tab, backup.write(self_just_flown()))
  wait(15s)
  if each(true, false) {
    tab.click("Cancel")
    expect tab.stored(:unsent, "tree") == json.encode(after_its_wind(visited_on([(20, "HOST")])))
  } else {
    tab.click("Replace my tree")
    expect text_of(tab, "#day") == "Sunday, March 21, 2027" and tab.count(css(".tile")) == 9
  }
}

test "other tabs follow a restore, and the practice tree is left alone" {
  tab = open_on(march(6))
  other = open_tab("/")
  for button in ["Practice", "My tree"] { other.click(button) }
  other.type("Today’s word", "leaf")
  practice = tab.stored(:local, "practice") else panic("no practice tree was saved")

  choose_file(tab, backup.write(self_just_flown()))
  expect kites_drawn(other) == ["MOUSE", "SELF"] and other.value("Today’s word") == ""
  fly(other, "fail")
  expect kites_drawn(tab) == ["MOUSE", "SELF", "FAIL"]
    and tab.stored(:local, "practice") == practice
}

test "a restore sets a damaged save aside, and takes its notice from every tab" {
  tab = open_on(march(5))
  tab.store(:unsent, "tree", "scribble")
  tab.reload()
  other = open_tab("/")

  tab.set_storage_full(true)
  choose_file(tab, backup.write(self_just_flown()))
  expect reports(tab) == [unsaved] and tab.stored(:unsent, "tree") == "scribble"
  for page in [tab, other] { expect page.has_text(role(:alert), "couldn't be read") }

  tab.set_storage_full(false)
  choose_file(tab, backup.write(self_just_flown()))
  expect tab.stored(:unsent, "tree.unread") == "scribble"
  for page in [tab, other] {
    expect kites_drawn(page) == ["MOUSE", "SELF"] and page.count(role(:alert)) == 0
  }
}

test "another tab's kite doesn't take the notice of a damaged save away" {
  tab = open_on(march(5))
  tab.store(:unsent, "tree", "scribble")
  tab.reload()
  fly(open_tab("/"), "leaf")
  expect kites_drawn(tab) == ["LEAF"] and tab.has_text(role(:alert), "couldn't be read")
}

test "a tree of five years comes back in another browser just as it was" {
  set_time_limit(300s)

  // Its last day is the one that a test's clock starts on.
  var grown = Tree(march(1) - 1825)
  for day in 0..1826 {
    make_visit(edit grown, Visit {
      choice: u8.wrap(day),
      gap: if day < 1825 { :next_day } else { :same_day },
    })
  }

  home = open_with(grown)
  phone = open_tab("/", browser: "phone")
  choose_file(phone, back_up(home))
  expect reports(phone) == ["Your tree was restored. Its album has 1,826 kites."]
  phone.reload()
  expect phone.stored(:unsent, "tree") == json.encode(grown)
  expect kites_drawn(phone) == grown.kites.filter(kite => kite.is_up()).map(kite => kite.word)
  for tab in [home, phone] { tab.click("Album") }
  expect phone.screen() == home.screen()

  phone.click("Look back")
  phone.type("Day", "1825")
  expect text_of(phone, "#tally") == text_of(home, "#tally")
  expect kites_drawn(phone) == kites_drawn(home) and phone.is_disabled("Later")
}

test "a backup whose dates are at either end of the calendar is restored and shown" {
  day = each(-719_528, 2_932_896)
  tab = open_on(march(5))
  restore_from_album(tab, backup.write(self_just_flown()).replace("{march(5)}", "{day}"))
  expect reports(tab) == [restored_two] and text_of(tab, "#day") == "Friday, March 5, 2027"
  expect album(tab, cells: ".name") == ["SELF", "MOUSE"] and tab.count(role(:alert)) == 0
}

test "an open page's last copy of a damaged save isn't given up for an older backup" {
  tab = open_with(mouse_and_self())
  fly(tab, "fail")
  tab.store(:unsent, "tree", "scribble", is_heard: each(true, false))
  restore_from_album(tab, backup.write(self_just_flown()))
  expect reports(tab) == [too_few(2, 3)] and kites_drawn(tab) == ["MOUSE", "SELF", "FAIL"]
  expect tab.stored(:unsent, "tree") == "scribble"
}

test "a restore saves the order of the first release's kites" {
  tab = open_on(march(5))
  choose_file(tab, backup.write(as_first_released(done_after_its_wind())))
  expect tab.stored(:unsent, "tree") == json.encode(visited(done_after_its_wind(), march(5)))
}
