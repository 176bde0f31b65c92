test "stems take their endings" {
  expect has(each("KITE", "KITES", "SKIES", "DAYS", "BOXES", "WISHES", "ECHOES", "EPOCHS"))
  expect has(each("TIED", "TYING", "KNOTTED", "FRAYED", "DRIED", "DRYING", "QUIPPED", "SEEING"))
  expect has(each("BLOWING", "BLEW", "WINDIER", "BIGGEST", "BLUER", "OPENED", "SNOWED"))
}

test "more than one loch is LOCHS" { expect has("LOCHS") and not has("LOCHES") }

// Most of these stems take no endings today. This is for when one is moved to nouns.txt.
test "no plural that breaks the rules of spelling is made by them" {
  plurals = """
    CALF:CALVES CHILD:CHILDREN ECHO:ECHOES ELF:ELVES EPOCH:EPOCHS FEZ:FEZZES HALF:HALVES HERO:HEROES
    LIFE:LIVES LOCH:LOCHS OX:OXEN POTATO:POTATOES QUIZ:QUIZZES SELF:SELVES SHELF:SHELVES TECH:TECHS
    THIEF:THIEVES TOMATO:TOMATOES VETO:VETOES WHIZ:WHIZZES WIFE:WIVES WOMAN:WOMEN
    """
  for pair in plurals.words() {
    (stem, plural) = pair.cut(':')
    by_rule = with_s(stem.lower_ascii()).upper_ascii()
    expect by_rule == plural or not has(by_rule)
  }
}

test "misspellings, and words that don't fit a tail, are left out" {
  expect not has(each("SKYS", "KNOTED", "TIEING", "BLOWED", "OPENNED", "SNOWWED", "SEING"))
  expect not has(each("", "AT", "TANGLING", "AAA", "ZZZZ", "kite"))
}

test "the list is in order, and has only capitals" {
  expect words.size > 12_000
  expect words.all(word => 3 <= word.size <= 7 and word.bytes.all(letter => letter is 'A'..='Z'))
  for i in 1..words.size { expect words[i - 1] < words[i] }
}

test "every word in the list can be looked up" { expect words.filter(word => not has(word)) == [] }

test "the commonest words are there" {
  common = """
    THE AND THAT HAVE FOR NOT WITH YOU THIS BUT HIS FROM THEY SAY HER SHE WILL ONE ALL WOULD THERE
    THEIR WHAT OUT ABOUT WHO GET WHICH WHEN MAKE CAN LIKE TIME JUST HIM KNOW TAKE PEOPLE INTO YEAR
    YOUR GOOD SOME COULD THEM SEE OTHER THAN THEN NOW LOOK ONLY COME ITS OVER THINK ALSO BACK AFTER
    USE TWO HOW OUR WORK FIRST WELL WAY EVEN NEW WANT BECAUSE ANY THESE GIVE DAY MOST ARE WAS WERE
    BEEN HAS HAD DID MAN MEN OLD OWN SAME EACH SUCH BOTH WHY WHERE WHILE UNTIL ONCE NEXT LAST LONG
    """
  expect common.words().list().filter(word => not has(word)) == []
}
