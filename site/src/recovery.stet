// What the page has fallen back on, once the save can't be read. The visitor is told until they
// reload, or restore a backup.
import ./earlier_release
import ./working_copy { WorkingCopy }

// The last copy is that of a page that was already open, or an earlier release's.
pub type Fallback = new_tree | last_copy

pub var fallback: Fallback? = none

pub fn begin_if_damaged(own: WorkingCopy) {
  if own.save.is_damaged or (own.save.text is none and earlier_release.is_unreadable) {
    @fallback = if own.tree.kites.is_empty() { :new_tree } else { :last_copy }
  }
}

pub fn end() { @fallback = none }
