// The sentences that the page builds from the state of a tree.
import locale
import time { Date }
import ./almanac
import ./backup { Counts }
import ./dictionary
import ./knots { Hold, Knot }
import ./outlook { Outlook }
import ./replay { Wind }
import ./tree { Refusal, Tree }

pub const most_names = 4

pub fn date_of(day: Int) -> Date { Date.from_day_number(day) }

pub fn kites(count: Int) -> Text { count.with_noun("kite", "kites") }

pub fn knots(count: Int) -> Text { count.with_noun("knot", "knots") }

// Lists a few words, and counts the rest.
pub fn few(words: [Text]) -> Text {
  if words.size <= most_names { return locale.list(words) }
  named = most_names - 1
  locale.list(words[..named] + ["{words.size - named} more"])
}

pub fn explain(refusal: Refusal, rack: [u8]) -> Text {
  match refusal {
    :already_flown => "Today’s kite is already up."
    :not_in_rack(letter) if rack.has(letter) =>
      "Today’s rack has only {almanac.copies(rack, letter)} of the letter {Char(letter)}."
    :not_in_rack(letter) => "There’s no {Char(letter)} in today’s rack."
    :too_short => "Spell a word of {dictionary.shortest} to {dictionary.longest} letters. "
      + "Threads in the picture show where it would catch."
    :too_long => "A tail has room for only {dictionary.longest} letters."
    :unknown_word => "That isn’t in the word list. Keep going, or try another."
    :nothing_to_catch => "That word would catch on nothing. "
      + "It has no two letters in a row in common with a word in the tree."
  }
}

fn pairs_by_hold(caught: [Knot]) -> Map<Hold, List<Text>> {
  var pairs = Map<Hold, List<Text>>()
  for knot in caught { pairs.get_or_insert(knot.hold, []).push(knot.pair.text()) }
  pairs
}

pub fn catches(grown: Tree, caught: [Knot]) -> Text {
  holds = pairs_by_hold(caught).map((hold, shared) => "{grown.word_on(hold)} ({shared.join(", ")})")
  "Ties {knots(caught.size)}, on {few(holds)}."
}

// What a kite caught on, where `then` is the tree on its day.
pub fn caught_on(then: Tree, kite: Size) -> Text {
  holds = pairs_by_hold(then.knots.filter(knot => knot.kite == kite))
    .map((hold, shared) => "on {then.word_on(hold)} by {locale.list(shared)}")
  "{then.kites[kite].word} caught {locale.list(holds)}."
}

pub fn wind_that_blew(grown: Tree, wind: Wind) -> Text {
  frayed: Text = if wind.knots_frayed == 0 { "no knot" } else { knots(wind.knots_frayed) }
  lost = wind.kites_lost.map(kite => grown.kites[kite].word)
  toll: Text = if lost.is_empty() { "no kite" } else { locale.list(lost) }
  "The {Char(almanac.wind_on(wind.night))} wind frayed {frayed}, and took {toll}."
}

pub fn when(today: Int, ahead: Size) -> Text {
  weekday = locale.date(date_of(today + ahead), :weekday)
  match ahead {
    0 => "tonight"
    7 => "next {weekday}"
    else => "on {weekday}"
  }
}

pub fn fate(grown: Tree, week: Outlook, kite: Size) -> Text {
  night = week.last_night_of(kite) else return "It will last the week."
  "Without help, it blows away {when(grown.today, night)}."
}

// What flying the draft would do, where `week` is the outlook with it.
pub fn prospects(grown: Tree, week: Outlook) -> Text {
  var helped = List<Text>()
  for ahead, night in Outlook(grown).nights {
    for kite in night.kites_lost {
      if week.last_night_of(kite) != ahead { helped.push(grown.kites[kite].word) }
    }
  }

  own_fate = fate(grown, week, grown.kites.size)
  if helped.is_empty() { own_fate } else { "Keeps {few(helped)} up longer. {own_fate}" }
}

pub fn night_ahead(grown: Tree, week: Outlook, ahead: Size, draft: Str) -> Text {
  (night, time) = (week.nights[ahead], when(grown.today, ahead))
  letter = night.wind else return "It will be calm {time}, since that wind has blown already."
  if night.knots_frayed == 0 {
    return "The wind {time} finds no {Char(letter)} in any knot."
  }

  frays = "The wind {time} frays {knots(night.knots_frayed)} with {Char(letter)}"
  lost: List<Text> = night.kites_lost.map(kite => grown.kites.get(kite)?.word else draft)
  if lost.is_empty() { "{frays}, but takes no kite." } else { "{frays}, and takes {few(lost)}." }
}

pub fn both_counts(counts: Counts) -> Text {
  "The backup has {kites(counts.in_backup)}, and this album has {counts.in_album.with_commas()}."
}

pub fn morning_news(grown: Tree) -> Text? {
  night = try grown.blown.last()
  lost = grown.kites.filter(kite => grown.has_just_lost(kite)).map(kite => kite.word)
  toll: Text = if lost.is_empty() { "no kite" } else { few(lost) }
  wind = "{Char(almanac.wind_on(night))} wind"
  if night == grown.today - 1 { return "Last night’s {wind} took {toll}." }
  visit = locale.date(date_of(night), :month_and_day)
  "After your visit on {visit}, the {wind} took {toll}. The air has been still since."
}

pub fn not_saved(words: [Text]) -> Text {
  verb = if words.size == 1 { "isn't" } else { "aren't" }
  "{few(words)} {verb} saved, and will be lost if you close or reload this page."
}

pub fn given_up(words: [Text]) -> Text {
  verb = if words.size == 1 { "is" } else { "are" }
  "{few(words)} {verb} no longer in the album, since another tab saved a different tree."
}
