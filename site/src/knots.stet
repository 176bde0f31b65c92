// Knots, and the pairs of letters that they're tied at.
import json { Json }

// Each branch has a ribbon with a word on it, which new tails catch on as they do on older ones.
pub table Branch | word: Str {
  rain           | "RAIN"
  leaf           | "LEAF"
  moon           | "MOON"
  lark           | "LARK"
  nest           | "NEST"
}

pub Branch is Json

// Two consecutive letters of a word.
pub data Pair is Json { first: u8, second: u8 }

pub fn Pair.has(self, letter: u8) -> Bool { @first == letter or @second == letter }

pub fn Pair.text(self) -> Text { "{Char(@first)}{Char(@second)}" }

// What a tail has caught on. A kite is known by its number, which is how many were flown before it.
pub type Hold = branch(Branch) | kite(Size)

pub Hold is Json

// A knot belongs to the younger `kite`, but it holds in both directions.
pub data Knot is Json { kite: Size, hold: Hold, pair: Pair }

pub spec fn Knot.is_from_younger(self) -> Bool {
  if @hold is :kite(older) { older < @kite } else { true }
}

pub spec fn has_pair(word: Str, pair: Pair) -> Bool {
  any at in 1..word.size { word[at - 1] == pair.first and word[at] == pair.second }
}

// A word's pairs in reading order. One that comes twice is listed once.
pub fn pairs_of(word: Str) -> List<Pair> {
  claim every pair: Pair { result.has(pair) == has_pair(word, pair) }
  claim result.all_distinct(pair => pair)

  var pairs = List<Pair>()
  for at in 1..word.size {
    pair = Pair { first: word[at - 1], second: word[at] }
    if not pairs.has(pair) { pairs.push(pair) }
  }

  pairs
}

// The knots by which a kite's `word` catches on `hold`, whose own word is `older`.
pub fn knots_between(kite: Size, word: Str, hold: Hold, older: Str) -> List<Knot> {
  claim every knot: Knot {
    is_shared = has_pair(word, knot.pair) and has_pair(older, knot.pair)
    result.has(knot) == (knot.kite == kite and knot.hold == hold and is_shared)
  }

  claim result.all_distinct(knot => knot)

  // Most words share no pair, and looking back tries a great many.
  is_any_shared = any at in 1..word.size {
    any other in 1..older.size {
      word[at - 1] == older[other - 1] and word[at] == older[other]
    }
  }

  if not is_any_shared { return [] }
  older_pairs = pairs_of(older)
  pairs_of(word).filter(pair => older_pairs.has(pair)).map(pair => Knot { kite, hold, pair })
}

pub spec fn spared_by(knots: [Knot], letter: u8) -> [Knot] {
  knots.filter(knot => knot.pair.first != letter and knot.pair.second != letter)
}

// The knots that are still whole after a wind that frays `letter`.
pub fn unfrayed(knots: [Knot], letter: u8) -> List<Knot> {
  claim every knot: Knot {
    is_spared = knot.pair.first != letter and knot.pair.second != letter
    result.has(knot) == (knots.has(knot) and is_spared)
  }

  claim result == spared_by(knots, letter)
  claim if knots.all_distinct(knot => knot) { result.all_distinct(knot => knot) }

  knots.filter(knot => not knot.pair.has(letter))
}
