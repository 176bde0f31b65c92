// A word that's being spelled, by tiles or by keys.

// A typed letter has no tile if the rack has none left for it.
data Letter { letter: u8, tile: Size? }

pub type Spelling { letters: List<Letter> }

pub fn Spelling.new() -> Spelling { Spelling { letters: [] } }

pub fn Spelling.word(self) -> Text { @letters.map(it => it.letter).utf8_lossy() }

pub fn Spelling.has_tile(self, tile: Size) -> Bool { @letters.any(it => it.tile == tile) }

// Adds the tile's letter to the end, or takes it out if it's in the word already.
pub fn Spelling.toggle(edit self, rack: [u8], tile: Size) {
  if @has_tile(tile) {
    @letters.retain(it => it.tile != tile)
  } else {
    @letters.push(Letter { letter: rack[tile], tile })
  }
}

// Anything in `text` that isn't a letter from A to Z is dropped.
pub fn Spelling.typed(rack: [u8], text: Str) -> Spelling {
  var spelling = Spelling()
  for letter in text.bytes.upper_ascii().filter(byte => byte is 'A'..='Z') {
    spelling.letters.push(Letter { letter, tile: spelling.free_tile(rack, letter) })
  }

  spelling
}

fn Spelling.free_tile(self, rack: [u8], wanted: u8) -> Size? {
  for tile, letter in rack {
    if letter == wanted and not @has_tile(tile) { return tile }
  }

  none
}
