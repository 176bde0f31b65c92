// The keepsake: every kite that was ever flown, and a picture of the tree to take away.
import fields
import icons { Icon }
import time { Date }
import extra/data_table
import widgets/dialog
import ./almanac
import ./backup_buttons { RestoreButton, SaveButton }
import ./keepsake
import ./kite_art { KiteIcon }
import ./look
import ./past { Past }
import ./present
import ./records
import ./scene { PictureButton }
import ./tree { Kite }
import ./wording

// A column sorts by its field and not by its text. A blank `lost_on` comes last.
pub data Entry { word: Text, flown_on: Int, lost_on: Date?, winds: Int }

pub Entry is fields.Fields

// The newest kite comes first.
fn entries_for(kites: [Kite], winds_weathered: [Int]) -> List<Entry> {
  var entries = List<Entry>()
  for number, kite in reverse kites {
    entries.push(Entry {
      word: kite.word,
      flown_on: kite.flown_on,
      lost_on: kite.lost_on.map(night => wording.date_of(night)),
      winds: winds_weathered[number],
    })
  }

  entries
}

fn status(entry: Entry) -> Text {
  night = entry.lost_on else return "In the tree"
  "Blew away {present.day_name(night.day_number(), :medium)}"
}

pub view Album(on.close) {
  live entries = entries_for(present.tree.kites, present.winds_weathered)
  live columns = [
    data_table.column("word", "Kite"),
    data_table.column("flown_on", "Flown"),
    data_table.column("lost_on", "Now"),
    data_table.column("winds", "Winds weathered", numeric: true),
  ]
  live table = data_table.table(@entries, entry => "{entry.flown_on}", @columns)

  fn open_day(number: Size) {
    look.open(number)
    on.close()
    Window.focus("days")
  }

  fn open_row(entry: Entry) {
    open_day(present.tree.kites.find_where(kite => kite.flown_on == entry.flown_on) else return)
  }

  <dialog.Dialog class="album" aria-labelledby="album" on.close={on.close()}>
    <header>
      <h2 id="album">
        if present.mode == :own { "Your album" } else { "Practice album" }
      </h2>
      <PictureButton/>
      <button class="ghost icon" aria-label="Close the album" autofocus on.click={on.close()}>
        <Icon name={icons.x}/>
      </button>
    </header>
    match present.past {
      some(past) => if not past.days.is_empty() { <Records past={past} on.open={open_day(value)}/> }
      none => <p class="no-past">"This tree's past can't be shown."</p>
    }
    if present.mode == :own {
      <div class="backups">
        <p>"Your tree is kept only in this browser."</p>
        <SaveButton/>
        <RestoreButton/>
      </div>
    }
    <data_table.Table
      table={@table}
      label="Kites"
      empty="Each kite that you fly is kept here, even after it blows away."
    >
      view cell(entry, field) {
        match field {
          "word" => <span class="name">
            <KiteIcon word={entry.word} day={entry.flown_on} size={34}/>
            if present.past is none {
              {entry.word}
            } else {
              <button
                class="plain row-link"
                aria-label="{entry.word}’s day, {present.day_name(entry.flown_on, :medium)}"
                on.click={open_row(entry)}
              >
                {entry.word}
              </button>
            }
          </span>
          "flown_on" => "{present.day_name(entry.flown_on, :medium)}"
          "lost_on" => "{status(entry)}"
          else => "{@table.cell_text(entry, field)}"
        }
      }
    </data_table.Table>
    if @table.page_count > 1 { <data_table.Footer table={@table}/> }
  </dialog.Dialog>
}

view Records(past: Past, on.open: Size) {
  <div class="records" role="group" aria-label="Records">
    if records.fullest_tree(past) is some(day) {
      <Record
        title="Fullest tree"
        figure={wording.kites(past.days[day].up.size)}
        holder={present.day_name(past.present.kites[day].flown_on, :medium)}
        on.open={on.open(day)}
      />
    }
    if records.longest_flight(present.winds_weathered) is some(day) {
      <Record
        title="Longest flight"
        figure={present.winds_weathered[day].with_noun("wind", "winds")}
        holder={past.present.kites[day].word}
        on.open={on.open(day)}
      />
    }
    if records.worst_wind(past) is some((day, wind)) {
      <Record
        title="Worst wind"
        figure="Took {wording.kites(wind.kites_lost.size)}"
        holder="{Char(almanac.wind_on(wind.night))}, on {present.day_name(wind.night, :medium)}"
        on.open={on.open(day)}
      />
    }
  </div>
  <button class="primary look-back" on.click={on.open(0)}>
    <Icon name={icons.history}/>"Look back"
  </button>
}

view Record(title: Str, figure: Str, holder: Str, on.open) {
  <button class="plain record" on.click={on.open()}>
    <small>{title}</small>" "<b>{figure}</b>" "<span>{holder}</span>
  </button>
}
