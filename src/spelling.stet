// How spellings are compared. player_name.stet says how the two keys here differ from a player's.
import text_search
import unicode

// Two spellings are the same if their keys are. A key ignores case, accents, spaces and the
// punctuation that people often leave out, and whether a letter is written whole or in parts.
pub fn key(text: Str) -> Text {
  var kept = ""
  for c in text_search.fold(unicode.nfc(text)).chars {
    is_ignored = c.is_space() or c is '-' | '.' | '\'' | '’' or unicode.is_default_ignorable(c)
    if not is_ignored { kept.push_char(c) }
  }

  kept
}

// What people and their keyboards write for an apostrophe: quotation marks, letters that look like
// them, primes, accents on their own, and the Greek, Armenian and Hebrew signs.
const apostrophes: Str = "'’‘‛＇ʼʻʽʾʿꞌ′\u{2035}ʹ`´ˊ\u{02cb}᾽᾿՚׳"

// Two first names are of one thing if these keys are the same. It ignores only case, invisible
// characters, an apostrophe's shape, and whether a letter is written whole or in parts.
pub fn thing_key(name: Str) -> Text {
  // These go first, since one can stand between two spaces, or between a letter and its accent.
  var visible = ""
  for c in name.chars {
    if not unicode.is_default_ignorable(c) { visible.push_char(c) }
  }

  var kept = ""
  for c in unicode.name_key(unicode.words(visible).join(" ")).chars {
    kept.push_char(if apostrophes.chars.has(c) { '\'' } else { c })
  }

  kept
}

// Each has the ending of an English singular, and of its plural.
const endings: List<(Text, Text)> = [
  ("", "s"),
  ("", "es"),
  ("y", "ies"),
  ("f", "ves"),
  ("fe", "ves"),
]

// Whether two words are the same but for these endings.
spec fn has_endings(first: [u8], first_end: [u8], second: [u8], second_end: [u8]) -> Bool {
  first.ends_with(first_end) and second == first[..first.size - first_end.size] + second_end
}

pub spec fn is_other_number(word: [u8], other: [u8]) -> Bool {
  word.size > 0 and any ending in endings {
    has_endings(word, ending.0, other, ending.1) or has_endings(word, ending.1, other, ending.0)
  }
}

// Returns what might be the plural or the singular of a word.
pub fn other_numbers(word: Str) -> List<Text> {
  claim every other: Text { result.has(other) == is_other_number(word, other) }

  if word.is_empty() { return [] }
  var forms = List<Text>()
  for (singular, plural) in endings {
    if word.strip_suffix(singular) is some(stem) { forms.push(stem + plural) }
    if word.strip_suffix(plural) is some(stem) { forms.push(stem + singular) }
  }

  forms
}

// Whether at most `slips` slips turn one word into the other. A slip adds, drops or changes a
// letter, or swaps two neighbors.
pub spec fn is_within_slips(a: [Char], b: [Char], slips: Int) -> Bool {
  decreases a.size + b.size
  claim if result { a.size - b.size <= slips and b.size - a.size <= slips }

  if a.size == 0 or b.size == 0 { return a.size + b.size <= slips }
  if a[0] == b[0] { return is_within_slips(a[1..], b[1..], slips) }
  is_swap = a.size >= 2 and b.size >= 2 and a[0] == b[1] and a[1] == b[0]
  is_within_slips(a[1..], b[1..], slips - 1)
    or is_within_slips(a[1..], b, slips - 1)
    or is_within_slips(a, b[1..], slips - 1)
    or (is_swap and is_within_slips(a[2..], b[2..], slips - 1))
}

// The same, from a word's plural or its singular.
pub spec fn is_within_slips_of_other_number(typed: [Char], word: [u8], slips: Int) -> Bool {
  any form: Text {
    is_other_number(word, form) and is_within_slips(typed, form.char_list(), slips)
  }
}

// The time this takes grows as 4 to the power of `typos`.
pub fn is_near(typed: [Char], known: [Char], typos: Size) -> Bool {
  decreases typos
  claim result == is_within_slips(typed, known, typos)

  if (typed.size - known.size).abs() > typos { return false }
  var same = 0
  while same < typed.size and same < known.size and typed[same] == known[same] {
    invariant is_within_slips(typed, known, typos)
      == is_within_slips(typed[same..], known[same..], typos)

    same += 1
  }

  if same == typed.size or same == known.size { return true }
  if typos == 0 { return false }

  a = typed[same..]
  b = known[same..]
  is_swap = a.size >= 2 and b.size >= 2 and a[0] == b[1] and a[1] == b[0]

  // allow(deep-input): each call uses up one of the typos.
  is_near(a[1..], b[1..], typos - 1)
    or is_near(a[1..], b, typos - 1)
    or is_near(a, b[1..], typos - 1)
    or (is_swap and is_near(a[2..], b[2..], typos - 1))
}

pub fn is_near_other_number(typed: [Char], known: Str, typos: Size) -> Bool {
  claim result == is_within_slips_of_other_number(typed, known, typos)

  other_numbers(known).any(form => is_near(typed, form.char_list(), typos))
}
