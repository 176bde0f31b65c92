// The tree that an earlier release left in the area `:local`. It stands in for the save until there
// is one that can be read, and is left as it was.
import storage
import ./calendar
import ./tree { Tree }

live slot = storage.slot("tree", Tree(calendar.today))

pub live found = @slot.found
pub live is_unreadable = @slot.is_unreadable
