// Saving a backup of the visitor's own tree, and restoring one.
import icons { Icon }
import uploads
import widgets/dialog
import widgets/toasts
import ./backup { Counts, Obstacle }
import ./calendar
import ./gust
import ./keepsake
import ./look
import ./present
import ./restoring
import ./tree { Kite, Tree }
import ./wording
import ./working_copy { Loss }

fn save_backup(loss: read Loss?) {
  claim never uses Storage.set

  name = "kite-a-day-{wording.date_of(calendar.today)}.json"
  text = if loss is some(lost) { backup.write(lost.tree) } else { keepsake.backup_text() }
  Files.download(Files.from_bytes(name, "application/json", text))
}

action restore_backup(file: File) {
  restart if running

  text = await Files.read_text(file)
  brought = (if text is some(whole) { backup.read(whole) } else { none })
    else return await report("That file isn't a backup that can be read.", :error)

  // The tree is judged again after each yes, since another tab may have changed it meanwhile.
  var agreed = List<Kite>()
  var obstacle = try_to_restore(brought, agreed)
  while obstacle is some(:would_drop(counts, dropped)) {
    if not await ask_to_drop(counts, dropped) { return }
    agreed.extend(dropped)
    obstacle = try_to_restore(brought, agreed)
  }

  (news, kind): (Text, toasts.Kind) = match obstacle {
    none => ("Your tree was restored. Its album has {wording.kites(brought.kites.size)}.", :success)
    some(:not_saved) =>
      ("The backup couldn't be saved in this browser, so your tree is as it was.", :error)
    some(:no_more_kites(counts)) =>
      ("{wording.both_counts(counts)} A backup is only restored if it has more.", :warning)
    some(:would_drop(_, _)) => panic("the visitor wasn't asked")
  }

  await report(news, kind)
}

fn try_to_restore(brought: Tree, agreed: [Kite]) -> Obstacle? {
  restoring.restore(brought, agreed) catch obstacle { return obstacle }
  if look.is_on { look.end() }
  did_wind_blow = keepsake.winds_blown > brought.blown.size
  if did_wind_blow and present.mode == :own { gust.show() } else { gust.end() }
  none
}

fn ask_to_drop(counts: Counts, dropped: [Kite]) -> Bool {
  words = wording.few(dropped.map(kite => kite.word))
  await dialog.confirm(
    "Replace your tree with the backup?",
    detail: "{wording.both_counts(counts)} Of yours, {dropped.size.with_commas()} would be dropped: {words}.",
    accept: "Replace my tree",
    is_destructive: true,
  )
}

// Unlike a plain toast, this one goes when the next file is chosen.
fn report(text: Str, kind: toasts.Kind) {
  _ = await toasts.show_with_button(text, "OK", kind: kind, duration: 0s)
}

pub view RestoreButton() {
  <uploads.FileButton
    accept=".json,application/json"
    multiple={false}
    on.files={for file in value { restore_backup(file) }}
  >
    <Icon name={icons.upload}/>"Restore a backup"
  </uploads.FileButton>
}

// It saves the visitor's tree, or else the one that had the kites of a `loss`.
pub view SaveButton(loss: read Loss? = none) {
  <button on.click={save_backup(loss)}><Icon name={icons.download}/>"Save a backup"</button>
}
