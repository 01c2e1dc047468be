// The invented languages that books are translated into. Each respells English in its own way,
// with letters of a like sound so that the words can still be said.

pub table Language | vowels: Str | consonants: Str         | ending: Str {
  english          | "aeiou"     | "bcdfghjklmnpqrstvwxyz" | ""
  marrovian        | "oiaue"     | "pgtvcrjcrmnbclsdfvzis" | "a"
  ostrene          | "eauio"     | "vcdfgljqlnmbqrzpbuxes" | "e"
  veldish          | "uoeai"     | "dkgvbjhklmnfkrstwvzys" | "en"
}

// Returns ASCII text as this language has it. Its longer words gain the language's ending.
pub fn Language.translate(self, english: Str) -> Text {
  var translated = "", word_size = 0
  for byte in english.bytes {
    if not byte.is_letter() and word_size > 4 { translated.add(@ending) }
    word_size = if byte.is_letter() { word_size + 1 } else { 0 }
    translated.add(@respell("{Char(byte)}"))
  }

  if word_size > 4 { translated.add(@ending) }
  translated
}

fn Language.respell(self, letter: Str) -> Text {
  lower = letter.lower_ascii()
  at = (Language.english.vowels + Language.english.consonants).find(lower[0]) else return letter
  respelled = "{Char((@vowels + @consonants)[at])}"
  if letter == lower { respelled } else { respelled.upper_ascii() }
}

expect Language.english.translate("On Tides, 2nd ed.") == "On Tides, 2nd ed."
expect Language.marrovian.translate("On Tides, 2") == "Un Datisa, 2"
