// A backup, which is a file that holds a whole tree, and when one may take another tree's place.
import json { Json }
import ./tree { Kite, Tree, kites_not_in }

// This tells a backup from any other JSON.
type Format = kite_a_day_backup

Format is Json

// Visitors keep these files, so every later release has to read them.
data Backup { format: Format, tree: Tree }

Backup is Json { is_saved = true }

pub fn write(tree: Tree) -> Text { json.encode(Backup { format: :kite_a_day_backup, tree }) }

// It's none if the text isn't a backup, or its tree breaks a rule of every tree.
pub fn read(text: Str) -> Tree? { json.try_decode<Backup>(text)?.tree }

pub proof fn every_backup_reads_back(tree: Tree) { claim read(write(tree)) == tree }

// How many kites each album has, counting those that blew away.
pub data Counts { in_backup: Size, in_album: Size }

pub type Obstacle = no_more_kites(Counts) | would_drop(Counts, dropped: List<Kite>) | not_saved

// The album gets larger, and each kite is still in it, unless the visitor agreed to drop that one.
pub spec fn is_no_loss(was: Tree, now: Tree, agreed: [Kite]) -> Bool {
  now.kites.size > was.kites.size and every kite in was.kites {
    (any kept in now.kites { kept.word == kite.word and kept.flown_on == kite.flown_on })
      or any gone in agreed { gone.word == kite.word and gone.flown_on == kite.flown_on }
  }
}

// Fails unless the backup may replace `own`. The visitor has `agreed` to drop those kites.
pub fn check(backup: Tree, own: Tree, agreed: [Kite]) fails Obstacle {
  claim succeeds == is_no_loss(own, backup, agreed)

  counts = Counts { in_backup: backup.kites.size, in_album: own.kites.size }
  if counts.in_backup <= counts.in_album { fail Obstacle.no_more_kites(counts) }

  dropped = kites_not_in(own.kites, backup.kites)
  if not kites_not_in(dropped, agreed).is_empty() { fail Obstacle.would_drop(counts, dropped) }
}
