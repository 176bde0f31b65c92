// The built-in words. The files in words/ list stems by the endings that they take, so that a
// word's plural and tenses can't be forgotten.

pub const shortest = 3
pub const longest = 7

const nouns: Str = embed "words/nouns.txt"
const verbs: Str = embed "words/verbs.txt"
const irregular_verbs: Str = embed "words/irregular_verbs.txt"
const adjectives: Str = embed "words/adjectives.txt"
const others: Str = embed "words/others.txt"

// Every word, in capitals and in alphabetical order.
pub const words: List<Text> = list_words()

// The build works this out, for the proof of `has`.
const do_all_fit: Bool = all_fit(words)

fn all_fit(list: [Text]) -> Bool { list.all(word => fits_tail(word)) }

pub fn fits_tail(word: Str) -> Bool {
  shortest <= word.size <= longest and word.bytes.all(letter => letter is 'A'..='Z')
}

pub fn has(word: Str) -> Bool {
  claim if result { fits_tail(word) }

  prove do_all_fit
  prove all_fit(words)
  is_listed(words, word)
}

fn is_listed(sorted: [Text], word: Str) -> Bool {
  claim if result and all_fit(sorted) { fits_tail(word) }

  sorted.get(sorted.partition_point(other => other < word)) == word
}

fn list_words() -> List<Text> {
  var forms = List<Text>()
  for word in others.words() { forms.push(word) }
  for noun in nouns.words() { forms.append([noun, with_s(noun)]) }
  for verb in irregular_verbs.words() { forms.append([verb, with_s(verb), with_ing(verb)]) }
  for verb in verbs.words() {
    forms.append([verb, with_s(verb), with_ing(verb), with_ending(verb, "ed")])
  }

  for adjective in adjectives.words() {
    forms.append([adjective, with_ending(adjective, "er"), with_ending(adjective, "est")])
  }

  var distinct = List<Text>()
  for form in Set.of(forms) {
    if shortest <= form.size <= longest { distinct.push(form.upper_ascii()) }
  }

  distinct.sorted()
}

fn with_s(stem: Str) -> Text {
  if ends_in_consonant_and_y(stem) { return with_ending(stem, "es") }
  hisses = ["s", "x", "z", "ch", "sh"].any(sound => stem.ends_with(sound))
  has_hard_ch = stem is "epoch" | "loch"
  if (hisses and not has_hard_ch) or stem is "echo" | "veto" { "{stem}es" } else { "{stem}s" }
}

fn with_ing(stem: Str) -> Text {
  if stem.strip_suffix("ie") is some(start) { return "{start}ying" }
  if ["ee", "oe", "ye"].any(vowels => stem.ends_with(vowels)) { return "{stem}ing" }
  if stem.strip_suffix("e") is some(start) { "{start}ing" } else { "{doubled(stem)}ing" }
}

// Adds an ending that begins with an E.
fn with_ending(stem: Str, ending: Str) -> Text {
  if stem.strip_suffix("e") is some(start) { return "{start}{ending}" }
  if ends_in_consonant_and_y(stem) { return "{stem.first_bytes(stem.size - 1)}i{ending}" }
  "{doubled(stem)}{ending}"
}

// A word of one short syllable doubles its last letter before an ending, as "knot" does in
// "knotted". The U of a QU isn't a vowel.
fn doubled(stem: Str) -> Text {
  last = stem[stem.size - 1]
  has_one_vowel = stem.replace("qu", "q").bytes.count(is_vowel) == 1
  is_short = has_one_vowel and is_vowel(stem[stem.size - 2]) and last is not 'w' | 'x' | 'y'
  if is_short { "{stem}{Char(last)}" } else { stem }
}

fn ends_in_consonant_and_y(stem: Str) -> Bool {
  stem.ends_with("y") and not is_vowel(stem[stem.size - 2])
}

fn is_vowel(letter: u8) -> Bool { letter is 'a' | 'e' | 'i' | 'o' | 'u' }
