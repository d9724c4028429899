// How spellings are compared.
import text_search
import unicode

// Two spellings are the same if their keys are. A key ignores case, accents, spaces and the
// punctuation that people often leave out.
pub fn key(text: Str) -> Text {
  var kept = ""
  for c in text_search.fold(text).chars {
    is_ignored = c.is_space() or c is '-' | '.' | '\'' | '’' or unicode.is_default_ignorable(c)
    if not is_ignored { kept.push_char(c) }
  }

  kept
}

expect key(" Crème-Brûlée ") == "cremebrulee"
expect key("St. John’s wort") == key("st johns wort")
expect key("C++") != key("C")
