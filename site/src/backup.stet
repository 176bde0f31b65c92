// A backup, which is a file that holds a whole tree.
import json { Json }
import ./tree { Tree }

// This tells a backup from any other JSON.
type Format = kite_a_day_backup

Format is Json

// Visitors keep these files, so every later release has to read them.
data Backup { format: Format, tree: Tree }

Backup is Json { is_saved = true }

pub fn write(tree: Tree) -> Text { json.encode(Backup { format: :kite_a_day_backup, tree }) }

// It's none if the text isn't a backup, or its tree breaks a rule of every tree.
pub fn read(text: Str) -> Tree? { json.try_decode<Backup>(text)?.tree }

pub proof fn every_backup_reads_back(tree: Tree) { claim read(write(tree)) == tree }
