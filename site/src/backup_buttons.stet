// Saving a backup of the visitor's own tree, and restoring one.
import icons { Icon }
import uploads
import widgets/dialog
import widgets/toasts
import ./backup { Objection }
import ./keepsake { NotSaved }
import ./play
import ./tree { Kite }
import ./wording

fn save_backup() {
  claim never uses Storage.set

  name = "kite-a-day-{wording.date_of(keepsake.current.today)}.json"
  Files.download(Files.from_bytes(name, "application/json", backup.write(keepsake.current)))
}

action restore_backup(file: File) {
  restart if running

  text = await Files.read_text(file)
  brought = (if text is some(whole) { backup.read(whole) } else { none })
    else return await report("That file isn't a backup that can be read.", :error)

  // The tree is judged again after each answer, since another tab may have changed it meanwhile.
  var agreed = List<Kite>()
  loop {
    play.restore(brought, agreed) catch problem {
      match problem {
        NotSaved(_) => return await report(
          "The backup couldn't be saved in this browser, so your tree is as it was.",
          :error,
        )
        Objection(:no_more_kites(counts)) => return await report(
          "{wording.both_counts(counts)} A backup is only restored if it has more.",
          :warning,
        )
        Objection(:would_drop(counts, dropped)) => {
          is_agreed = await dialog.confirm(
            "Replace your tree with the backup?",
            detail: "{wording.both_counts(counts)} Of yours, {dropped.size.with_commas()} would be dropped: "
              + "{wording.few(dropped.map(kite => kite.word))}.",
            accept: "Replace my tree",
            is_destructive: true,
          )
          if not is_agreed { return }
          agreed.extend(dropped)
          continue
        }
      }
    }

    break
  }

  await report(
    "Your tree was restored. Its album has {wording.kites(brought.kites.size)}.",
    :success,
  )
}

// Unlike a plain toast, this one goes when the next file is chosen.
fn report(text: Str, kind: toasts.Kind) {
  _ = await toasts.show_with_button(text, "OK", kind: kind, duration: 0s)
}

pub view RestoreButton() {
  <uploads.FileButton
    accept=".json,application/json"
    multiple={false}
    on.files={for file in value { restore_backup(file) }}
  >
    <Icon name={icons.upload}/>"Restore a backup"
  </uploads.FileButton>
}

pub view SaveButton() {
  <button on.click={save_backup()}><Icon name={icons.download}/>"Save a backup"</button>
}
