// Reads and writes the save's text in the browser. That's in the area `:unsent`, since no other
// keeps the last minute's saves if the browser is killed.
import json
import ./save { Save }

pub const tree_key = "tree"

// A save's text is set aside under these if it can't be read, or if reading it leaves something
// out.
pub const unread_key = "tree.unread"
const replaced_key = "tree.replaced"

pub fn read_text() -> Text? { Storage.get(:unsent, tree_key) }

// Puts `text` in place of the save that `was` there, and sets that aside if it's damaged. Gives
// false, and changes nothing, if there's no room or another tab has saved since.
pub fn overwrite(was: Save, text: Str) -> Bool {
  set_aside = Storage.get(:unsent, unread_key)
  if was.is_damaged and not Storage.set(:unsent, unread_key, was.text) { return false }
  if Storage.set_if_unchanged(:unsent, tree_key, was.text, text) { return true }
  if was.is_damaged { _ = Storage.set(:unsent, unread_key, set_aside) }
  false
}

// A later release may have saved more than this one knows of.
pub fn set_aside_if_from_later_release(was: Save) {
  if was.text is some(text)
      and was.tree is some(known)
      and not was.is_damaged
      and json.encode(known) != text {
    _ = Storage.set(:unsent, replaced_key, text)
  }
}
