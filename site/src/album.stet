// The keepsake: every kite that was ever flown, and a picture of the tree to take away.
import fields
import icons { Icon }
import locale
import messages { DateStyle }
import time { Date }
import extra/data_table
import widgets/dialog
import ./backup_buttons { RestoreButton, SaveButton }
import ./kite_art { KiteIcon }
import ./play
import ./scene { PictureButton }
import ./tree { Kite, Tree }
import ./wording

// A column sorts by its field and not by its text. A blank `lost_on` comes last.
pub data Entry { word: Text, flown_on: Int, lost_on: Date?, winds: Int }

pub Entry is fields.Fields

fn entry_for(grown: Tree, kite: Kite) -> Entry {
  Entry {
    word: kite.word,
    flown_on: kite.flown_on,
    lost_on: kite.lost_on.map(night => wording.date_of(night)),
    winds: grown.winds_weathered(kite),
  }
}

fn status(entry: Entry) -> Text {
  night = entry.lost_on else return "In the tree"
  "Blew away {day_name(night.day_number(), :medium)}"
}

fn day_name(day: Int, style: DateStyle) -> Text {
  match play.mode {
    :own => locale.date(wording.date_of(day), style)
    :practice => "day {play.tree.blown.count(night => night < day) + 1}"
  }
}

pub view Album(on.close) {
  live entries = play.tree.kites.map(kite => entry_for(play.tree, kite)).reversed()
  live columns = [
    data_table.column("word", "Kite"),
    data_table.column("flown_on", "Flown"),
    data_table.column("lost_on", "Now"),
    data_table.column("winds", "Winds weathered", numeric: true),
  ]
  live table = data_table.table(@entries, entry => "{entry.flown_on}", @columns)

  <dialog.Dialog class="album" aria-labelledby="album" on.close={on.close()}>
    <header>
      <h2 id="album">
        if play.mode == :own { "Your album" } else { "Practice album" }
      </h2>
      <PictureButton/>
      <button class="ghost icon" aria-label="Close the album" autofocus on.click={on.close()}>
        <Icon name={icons.x}/>
      </button>
    </header>
    if play.mode == :own {
      <div class="backups">
        <p>"Your tree is kept only in this browser."</p>
        <SaveButton/>
        <RestoreButton/>
      </div>
    }
    <data_table.Table
      table={@table}
      label="Kites"
      empty="Each kite that you fly is kept here, even after it blows away."
    >
      view cell(entry, field) {
        match field {
          "word" => <span class="name">
            <KiteIcon word={entry.word} day={entry.flown_on} size={34}/>{entry.word}
          </span>
          "flown_on" => "{day_name(entry.flown_on, :medium)}"
          "lost_on" => "{status(entry)}"
          else => "{@table.cell_text(entry, field)}"
        }
      }
    </data_table.Table>
    if @table.page_count > 1 { <data_table.Footer table={@table}/> }
  </dialog.Dialog>
}
