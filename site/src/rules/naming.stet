// How the names of townlands and districts are compared. Each is kept as it was typed.
//
// There are two tests. "St Mary's" and "ST MARY'S" are the *same spelling*. "St Mary’s" is another
// spelling, but all three are the *same name*. Edits, lookups and numbering go by the name. Only
// the refusal of a file goes by the spelling, since earlier builds took each spelling for a name of
// its own, and wrote files that have several.
import text_search
import unicode

// The text with straight apostrophes, and with one plain space for each run of spaces.
fn plain(text: Str) -> Text {
  var made = "", is_after_space = false
  for letter in text.chars {
    if letter.is_space() {
      if not is_after_space { made.add(" ") }
    } else {
      made.push_char(if letter is '‘' | '’' { '\'' } else { letter })
    }

    is_after_space = letter.is_space()
  }

  made
}

// Whether they differ in no more than case and the spaces at their ends.
pub spec fn is_same_spelling(a: Str, b: Str) -> Bool { unicode.name_key(a) == unicode.name_key(b) }

// Two names have the same key just if they're the same spelling.
pub fn spelling_key(name: Str) -> Text { unicode.name_key(name) }

// Two spellings have the same key just if they're the same name.
pub fn name_key(name: Str) -> Text { plain(spelling_key(name)) }

pub fn is_same_name(a: Str, b: Str) -> Bool { name_key(a) == name_key(b) }

// Whether a list should offer this name for what's been typed so far.
pub fn has_part(name: Str, typed: Str) -> Bool { text_search.contains(plain(name), plain(typed)) }
