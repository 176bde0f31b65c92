// Restoring a backup on the page. Which backups may be taken is in backup.tests.
import page
import test_tabs { BrowserTab, css, open_tab, role, wait }
import ./backup
import ./browsing {
  album, back_up, choose_file, fly, fly_five_kites, kites_drawn, open_on, open_with, question,
  reports, restore_from_album, text_of, too_few,
}
import ./samples {
  Visit, after_its_wind, make_visit, march, mouse_and_self, self_just_flown, visited_on,
}
import ./tree { Tree, visited }

const unreadable = "That file isn't a backup that can be read."
const restored_two = "Your tree was restored. Its album has 2 kites."

// What the open album and the page behind it show, once SELF's day is restored on March 20.
fn expect_self_restored_on_the_20th(tab: BrowserTab) {
  expect reports(tab) == [restored_two] and text_of(tab, "#tally") == "2 kites, held by 2 knots"
  expect album(tab) == ["SELF Mar 5, 2027 In the tree 1", "MOUSE Mar 4, 2027 In the tree 2"]
  expect text_of(tab, ".gust text") == "CCCCCCCCC"
  tab.click("Close the album")
  fly(tab, "hose")
  expect kites_drawn(tab) == ["MOUSE", "SELF", "HOSE"]
}

test "a backup that's restored days later meets only the wind of its own date" with test_tabs {
  tab = open_on(march(20))
  tab.type("Today’s word", "hose")
  expect tab.is_disabled("Fly this kite")
  restore_from_album(tab, backup.write(self_just_flown()))
  expect_self_restored_on_the_20th(tab)
}

test "the wind of a backup's own date can take its kites" with test_tabs {
  tab = open_on(march(20))
  restore_from_album(tab, backup.write(mouse_and_self()))
  expect reports(tab) == [restored_two]
  expect album(tab)
    == ["SELF Mar 5, 2027 Blew away Mar 6, 2027 1", "MOUSE Mar 4, 2027 Blew away Mar 6, 2027 2"]
}

test "a backup from a later date meets no wind" with test_tabs {
  tab = open_on(march(2))
  restore_from_album(tab, backup.write(mouse_and_self()))
  expect text_of(tab, "#day") == "Tuesday, March 2, 2027" and kites_drawn(tab) == ["MOUSE", "SELF"]
  expect tab.count(css(".gust")) == 0
}

test "a backup is refused unless it has more kites, and a later one is taken without asking"
    with test_tabs {
  set_time_limit(120s)
  home = open_with(self_just_flown())
  phone = open_tab("/", browser: "phone")
  restore_from_album(phone, back_up(home))
  wait(24h)
  home.reload()
  phone.reload()

  two_kites = back_up(home)
  restore_from_album(home, two_kites)
  expect reports(home) == [too_few(2, 2)]
  home.click("Close the album")
  fly(home, "fail")
  restore_from_album(home, two_kites)
  expect reports(home) == [too_few(2, 3)] and text_of(home, "#tally") == "3 kites, held by 3 knots"
  home.click("Close the album")

  restore_from_album(phone, back_up(home))
  expect reports(phone) == ["Your tree was restored. Its album has 3 kites."]
  expect text_of(phone, "#tally") == "3 kites, held by 3 knots"
  expect phone.is_visible("FAIL is in the tree.")
}

test "the page asks before it drops a kite, and the same file can be chosen again" with test_tabs {
  tab = open_on(march(20))
  fly(tab, "host")
  saved = tab.stored(:unsent, "tree")
  restore_from_album(tab, backup.write(self_just_flown()))
  expect question(tab)
    == "The backup has 2 kites, and this album has 1. Of yours, 1 would be dropped: HOST."
  if each(true, false) { tab.click("Cancel") } else { tab.press("escape") }
  expect kites_drawn(tab) == ["HOST"] and tab.stored(:unsent, "tree") == saved
  expect reports(tab) == []

  choose_file(tab, backup.write(self_just_flown()))
  tab.click("Replace my tree")
  expect_self_restored_on_the_20th(tab)
}

test "the page names a few of the kites that it would drop, and counts the rest" with test_tabs {
  set_time_limit(120s)
  tab = fly_five_kites()
  six_kites = visited_on([
    (8, "MODULAR"), (9, "CONE"), (10, "FOULEST"), (11, "PARODY"), (12, "ADULT"), (13, "QUEST"),
  ])
  restore_from_album(tab, backup.write(six_kites))
  expect question(tab)
    == "The backup has 6 kites, and this album has 5. "
      + "Of yours, 5 would be dropped: MOUSE, SELF, FAIL, and 2 more."
  tab.click("Replace my tree")
  expect text_of(tab, "#tally") == "6 kites, held by 12 knots"
  expect text_of(tab, "#news")
    == "After your visit on Mar 13, the E wind took no kite. The air has been still since."
}

test "a file that isn't a sound backup is refused, and changes nothing" with test_tabs {
  set_time_limit(120s)
  tab = open_on(march(5))
  saved = tab.stored(:unsent, "tree")
  for button in ["Album", "Save a picture"] { tab.click(button) }

  sound = backup.write(self_just_flown())
  files: List<List<u8>> = [
    [],
    tab.downloads()[0].body,
    concat([sound.first_bytes(sound.size / 2)]),
    concat([sound.replace("MOUSE", "MOUZE")]),
    [0xff, 0xd8, 0xff],
  ]
  for contents in files {
    choose_file(tab, contents)
    expect reports(tab) == [unreadable] and tab.stored(:unsent, "tree") == saved
    tab.click("OK")
  }
}

test "a lost tree is restored from beside the welcome, with that day's kite still flown"
    with test_tabs {
  tab = open_on(march(5))
  choose_file(tab, backup.write(self_just_flown()))
  expect reports(tab) == [restored_two] and tab.count(css("dialog, .gust")) == 0
  for _ in 0..2 {
    expect text_of(tab, "#tally") == "2 kites, held by 2 knots" and tab.count(css(".tile")) == 0
    expect tab.is_visible("SELF is in the tree.")
    expect tab.stored(:unsent, "tree") == json.encode(self_just_flown())
    tab.reload()
  }
}

test "a restore can be asked for, agreed to and acknowledged by keyboard, on a small phone"
    with test_tabs {
  set_time_limit(120s)
  tab = open_on(march(20))
  tab.resize(340, 700)
  expect not tab.overflows_horizontally(css("html"))
  fly(tab, "host")
  tab.press_in("Album", "enter")
  for _ in 0..3 { tab.press("tab") }
  tab.press("enter")
  expect tab.downloads().map(file => file.name) == ["kite-a-day-2027-03-20.json"]
  tab.press("tab")
  expect tab.is_focused("Restore a backup") and not tab.overflows_horizontally(css(".album"))

  choose_file(tab, backup.write(self_just_flown()))
  expect tab.is_focused("Cancel") and not tab.overflows_horizontally(css("dialog.confirm"))
  tab.press("tab")
  tab.press("enter")
  expect reports(tab) == [restored_two] and tab.is_focused("Restore a backup")
  tab.press("f8")
  tab.press("enter")
  expect reports(tab) == []
}

test "a restore visits the date on which it's agreed to, and a canceled one visits none"
    with test_tabs {
  tab = open_on(march(20))
  fly(tab, "host")
  wait(15h - 10s)
  restore_from_album(tab, backup.write(self_just_flown()))
  wait(15s)
  if each(true, false) {
    tab.click("Cancel")
    expect tab.stored(:unsent, "tree") == json.encode(after_its_wind(visited_on([(20, "HOST")])))
  } else {
    tab.click("Replace my tree")
    expect text_of(tab, "#day") == "Sunday, March 21, 2027" and tab.count(css(".tile")) == 9
  }
}

test "a tree of five years comes back in another browser just as it was" with test_tabs {
  set_time_limit(300s)

  // Its last day is the one that a test's clock starts on.
  var grown = Tree(march(1) - 1825)
  for day in 0..1826 {
    make_visit(edit grown, Visit {
      choice: u8.wrap(day),
      gap: if day < 1825 { :next_day } else { :same_day },
    })
  }

  home = open_with(grown)
  phone = open_tab("/", browser: "phone")
  choose_file(phone, back_up(home))
  expect reports(phone) == ["Your tree was restored. Its album has 1,826 kites."]
  phone.reload()
  expect phone.stored(:unsent, "tree") == json.encode(grown)
  expect kites_drawn(phone) == grown.kites.filter(kite => kite.is_up()).map(kite => kite.word)
  for tab in [home, phone] { tab.click("Album") }
  expect phone.screen() == home.screen()

  phone.click("Look back")
  phone.type("Day", "1825")
  expect text_of(phone, "#tally") == text_of(home, "#tally")
  expect kites_drawn(phone) == kites_drawn(home) and phone.is_disabled("Later")
}

test "a backup whose dates are at either end of the calendar is restored and shown" with test_tabs {
  day = each(-719_528, 2_932_896)
  tab = open_on(march(5))
  restore_from_album(tab, backup.write(self_just_flown()).replace("{march(5)}", "{day}"))
  expect reports(tab) == [restored_two] and text_of(tab, "#day") == "Friday, March 5, 2027"
  expect album(tab, cells: ".name") == ["SELF", "MOUSE"] and tab.count(role(:alert)) == 0
}

// Storage that has room for short texts, but not for a tree.
type NearlyFull { texts: Map<Text, Text> = Map() }

NearlyFull is Storage {
  fn get(self, _area: page.StorageArea, key: Str) -> Text? { @texts.get(key) }

  fn set(edit self, _area: page.StorageArea, key: Str, value: Str?) -> Bool {
    if value is some(text) { @texts[key] = text } else { _ = @texts.swap_remove(key) }
    true
  }

  fn set_if_unchanged(
    edit self,
    _area: page.StorageArea,
    _key: Str,
    _old: Str?,
    _value: Str,
  ) -> Bool {
    false
  }

  fn keys(self, _area: page.StorageArea) -> List<Text> { @texts.keys().sorted() }
  fn get_file(self, _key: Str) -> Storage.get_file { :missing }
  fn set_file(self, _key: Str, _file: File?) -> Bool { false }
  fn files(self, _prefix: Str) -> List<(Text, File)>? { [] }
}

test "a restore that sets damaged text aside, and then finds no room, puts back what was there" {
  set_aside: Text? = each(none, some("older scribble"))
  with Storage = NearlyFull {} {
    _ = Storage.set(:unsent, "tree", "scribble")
    _ = Storage.set(:unsent, "tree.unread", set_aside)
    expect write_backup(mouse_and_self(), march(6), []) fails :not_saved
    expect Storage.get(:unsent, "tree") == "scribble"
    expect Storage.get(:unsent, "tree.unread") == set_aside
  }
}
