// Saving a backup of the visitor's own tree.
import icons { Icon }
import ./backup
import ./keepsake
import ./wording

fn save_backup() {
  claim never uses Storage.set

  name = "kite-a-day-{wording.date_of(keepsake.current.today)}.json"
  Files.download(Files.from_bytes(name, "application/json", backup.write(keepsake.current)))
}

pub view SaveButton() {
  <button on.click={save_backup()}><Icon name={icons.download}/>"Save a backup"</button>
}
