// What each date brings. It depends on nothing but the date, so everyone gets the same.
import random
import time { DayNumber }
import ./dictionary
import ./knots { Branch, pairs_of }

const alphabet = "ABCDEFGHIJKLMNOPQRSTUVWXYZ"

// A rack has one letter from each of these, on top of a word that fills a tail.
const spare_vowels = "AAEEIIOOU"
const spare_consonants = "BCDDFGHHKLLMNNPRRSTTVWY"

// Every one of these catches on a branch, so even a bare tree has a word for every rack.
const rack_words: List<Text> = dictionary.words.filter(is_rack_word)

// A rack with fewer different letters spells too few words, and is dealt again.
const least_variety = 7

const rack_seed = 1
const wind_seed = 2

fn is_rack_word(word: Str) -> Bool {
  // Without the plurals and tenses, racks aren't forever holding S, ED or ING.
  word.size == dictionary.longest
    and not ["S", "ED", "ING"].any(ending => word.ends_with(ending))
    and pairs_of(word).any(pair => Branch.all.any(branch => branch.word.contains(pair.text())))
}

// The day's nine letters.
pub fn rack_on(day: DayNumber) -> List<u8> {
  var dice = random.stream(rack_seed, day)
  loop {
    var rack = concat([rack_words[dice.below(rack_words.size)]])
    rack.push(spare_vowels[dice.below(spare_vowels.size)])
    rack.push(spare_consonants[dice.below(spare_consonants.size)])
    dice.shuffle(edit rack)
    if Set.of(rack).size >= least_variety { return rack }
  }
}

// The letter that's frayed on the night after `day`. The winds come as one shuffled alphabet after
// another, so no knot lasts forever and no letter is picked on.
pub fn wind_on(day: Int) -> u8 {
  var dice = random.stream(wind_seed, day.floor_div(alphabet.size))
  var letters = concat([alphabet])
  dice.shuffle(edit letters)
  letters[day.floor_mod(alphabet.size)]
}

// The first of the word's letters that the rack has too few of.
pub fn missing_letter(rack: [u8], word: Str) -> u8? {
  claim (result is none)
    == every letter in word.bytes { copies(word, letter) <= copies(rack, letter) }

  word.bytes.first_where(letter => copies(word, letter) > copies(rack, letter))
}

pub fn copies(letters: [u8], letter: u8) -> Int { letters.count(other => other == letter) }

pub fn words_from(rack: [u8]) -> List<Text> {
  dictionary.words.filter(word => missing_letter(rack, word) is none)
}
