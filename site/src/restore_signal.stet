// How a tab tells the others that it has restored a backup. They hear of the new save anyway, but
// couldn't tell that from a new kite.
//
// The signal has two parts, which are stored apart. Every restore leaves a mark, which is short, so
// that there's nearly always room for it. One that was allowed to drop kites also leaves an
// agreement that lists them, so that no tab gives a notice of their loss.
import json { Json }
import storage
import ./recovery
import ./tree { Kite }

const mark_key = "restored_at"
const agreement_key = "tree.agreed"

live mark_slot = storage.slot(mark_key, 0, on.outside_change: recovery.end())

// This changes at each restore, in whichever tab.
pub live mark = @mark_slot.value

// Nothing reads `restored_at`, which has the restore's mark. It's there so that a second agreement
// to drop the same kites has a different text, and isn't taken for one that has been heeded.
data Agreement { restored_at: Int, kites: List<Kite> }

Agreement is Json { is_saved = true }

// Each is heeded just once, since its kites could be flown or restored again, and then be lost.
var agreement_heeded = Storage.get(:unsent, agreement_key)

pub fn send(agreed: [Kite]) {
  // A restore is only noticed if the mark changes, whatever the clock says. This goes around the
  // slot, which would stop hearing the other tabs if it found no room.
  now = Clock.now().ms()
  restored_at = if now == @mark { now + 1 } else { now }
  _ = Storage.set(:local, mark_key, "{restored_at}")

  // If there's no room for this, other tabs only give a notice that wasn't needed.
  agreement = json.encode(Agreement { restored_at, kites: agreed })
  if not agreed.is_empty() and Storage.set(:unsent, agreement_key, agreement) {
    @agreement_heeded = agreement
  }
}

// The kites that another tab's restore was allowed to drop, unless they've been given already.
pub fn take_agreed() -> List<Kite>? {
  agreement = try Storage.get(:unsent, agreement_key)
  if agreement == @agreement_heeded { return none }
  @agreement_heeded = agreement
  json.try_decode<Agreement>(agreement)?.kites
}
