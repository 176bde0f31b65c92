// What a saved backup holds, and where the page offers backups.
import json
import test_tabs { css, open_tab, wait }
import ./backup
import ./browsing { back_up, come_back, fly, open_with }
import ./samples { after_its_wind, lone_mouse, mouse_and_self, self_just_flown }

with test_tabs

test "a backup is one file, which is named for the date on show, and has the last visit's tree" {
  tab = open_with(lone_mouse())
  fly(tab, "self")
  wait(16h)
  expect backup.read(back_up(tab)) == after_its_wind(self_just_flown())
  expect tab.downloads().map(file => file.name) == ["kite-a-day-2027-03-06.json"]
  expect tab.stored(:unsent, "tree") == json.encode(after_its_wind(self_just_flown()))
}

test "a backup has no draft, and leaves it to be flown" {
  tab = open_with(mouse_and_self())
  tab.type("Today’s word", "fail")
  expect backup.read(back_up(tab)) == mouse_and_self()
  expect tab.value("Today’s word") == "FAIL"
}

test "only the visitor's own album says where the tree is kept, and offers backups" {
  (mode, is_own) = each(("My tree", true), ("Practice", false))
  tab = open_tab("/")
  for button in [mode, "Album"] { tab.click(button) }
  expect tab.is_visible("Your tree is kept only in this browser.") == is_own
  expect tab.texts(css(".album button")).filter(label => label.contains("backup")).join(", ")
    == if is_own { "Save a backup, Restore a backup" } else { "" }
}

test "the welcome offers a restore only while the visitor's own album is empty" {
  tab = open_tab("/")
  expect tab.is_visible("Restore a backup")
  for button in ["Practice", "Start over"] { tab.click(button) }
  expect tab.has_text(css("#news"), "Hang one word") and not tab.is_visible("Restore a backup")
  tab.click("My tree")
  fly(tab, "fin")
  expect not come_back(tab, 1).is_visible("Restore a backup")
}
