// The sentences that the page builds from the state of a tree.
import locale
import time { Date }
import ./almanac
import ./dictionary
import ./knots { Hold, Knot }
import ./tree { Refusal, Tree }

const most_names = 4

pub fn date_of(day: Int) -> Date { Date.from_day_number(day) }

// Lists a few words, and counts the rest.
pub fn few(words: [Text]) -> Text {
  if words.size <= most_names { return locale.list(words) }
  named = most_names - 1
  locale.list(words[..named] + ["{words.size - named} more"])
}

pub fn explain(refusal: Refusal, rack: [u8]) -> Text {
  match refusal {
    :already_flown => "Today’s kite is already up."
    :not_in_rack(letter) if rack.has(letter) =>
      "Today’s rack has only {almanac.copies(rack, letter)} of the letter {Char(letter)}."
    :not_in_rack(letter) => "There’s no {Char(letter)} in today’s rack."
    :too_short => "Spell a word of {dictionary.shortest} to {dictionary.longest} letters. It needs two letters in a row in common with a word in the tree."
    :too_long => "A tail has room for only {dictionary.longest} letters."
    :unknown_word => "That isn’t in the word list. Keep going, or try another."
    :nothing_to_catch => "That word would catch on nothing. It has no two letters in a row in common with a word in the tree."
  }
}

pub fn catches(grown: Tree, caught: [Knot]) -> Text {
  var pairs = Map<Hold, List<Text>>()
  for knot in caught { pairs.get_or_insert(knot.hold, []).push(knot.pair.text()) }

  holds = pairs.map((hold, shared) => "{grown.word_on(hold)} ({shared.join(", ")})")
  "Ties {caught.size.with_noun("knot", "knots")}, on {few(holds)}."
}
