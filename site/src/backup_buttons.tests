import json
import test_tabs { BrowserTab, css, open_tab, role, wait }
import ./samples { lone_mouse, mouse_and_self, self_just_flown }
import ./visits { fly, open_with }

with test_tabs

// Saves a backup from the album, and gives its text.
fn back_up(tab: BrowserTab) -> Text {
  for button in ["Album", "Save a backup", "Close the album"] { tab.click(button) }
  file = tab.downloads().last() else panic("nothing was downloaded")
  file.text()
}

test "a backup is one file, which is named for the tree's date even after midnight" {
  tab = open_with(lone_mouse())
  fly(tab, "self")
  wait(16h)
  expect backup.read(back_up(tab)) == self_just_flown()
  expect tab.downloads().map(file => file.name) == ["kite-a-day-2027-03-05.json"]
  expect tab.stored(:unsent, "tree") == json.encode(self_just_flown())
}

test "a backup has no draft, and leaves it to be flown" {
  tab = open_with(mouse_and_self())
  tab.type("Today’s word", "fail")
  expect backup.read(back_up(tab)) == mouse_and_self()
  expect tab.value("Today’s word") == "FAIL"
}

test "a backup has a kite that the browser had no room for" {
  tab = open_with(lone_mouse())
  tab.set_storage_full(true)
  fly(tab, "self")
  expect backup.read(back_up(tab)) == self_just_flown()
}

test "only the visitor's own album says where the tree is kept, and offers backups" {
  (mode, is_own) = each(("My tree", true), ("Practice", false))
  tab = open_tab("/")
  for button in [mode, "Album"] { tab.click(button) }
  expect tab.is_visible("Your tree is kept only in this browser.") == is_own
  expect tab.is_visible("Save a backup") == is_own
}
