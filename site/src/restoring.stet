// Putting a backup's tree in place of the visitor's own.
import json
import time { DayNumber }
import ./backup { Obstacle }
import ./calendar
import ./keepsake
import ./order { visited_in_order }
import ./recovery
import ./restore_signal
import ./save { Save }
import ./store
import ./tree { Kite, Tree }

// The backup is visited today. If that can't be saved, or is refused, nothing is changed.
pub fn restore(brought: Tree, agreed: [Kite]) fails Obstacle {
  // The tree on show may have a kite that couldn't be saved, so it's judged as well as the save.
  keepsake.read_save()
  backup.check(brought, keepsake.tree, agreed)
  today = calendar.read_clock()
  keepsake.take_restored(write_backup(brought, today, agreed))
  calendar.move_to(today)
  recovery.end()
  restore_signal.send(agreed)
}

// Gives the tree that was written.
fn write_backup(brought: Tree, today: DayNumber, agreed: [Kite]) -> Tree fails Obstacle {
  // What's saved is the backup after one visit. It's judged by the very text that it replaces.
  claim before Storage.set_if_unchanged(area, key, was, now) {
    restored = visited_in_order(brought, today)
    area == :unsent
      and key == store.tree_key
      and json.spells(now, restored)
      and if was is some(text) and json.try_decode<Tree>(text) is some(own) {
        backup.is_no_loss(own, restored, agreed)
      }
  }

  // That's the only write to a tree, and it took effect just if this succeeds.
  claim before Storage.set(area, key, _) { area == :unsent and key == store.unread_key }
  claim succeeds == Storage.set_if_unchanged returned true
  claim if succeeds { result == visited_in_order(brought, today) }

  restored = visited_in_order(brought, today)
  newest = Save(store.read_text())
  if newest.tree is some(own) { backup.check(restored, own, agreed) }
  if not store.overwrite(newest, json.encode(restored)) { fail Obstacle.not_saved }
  restored
}
