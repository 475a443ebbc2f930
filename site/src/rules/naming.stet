// How the names of townlands and districts are compared. Each is kept as it was spelt.
import text_search
import unicode

// The text with straight apostrophes, and with one plain space for each run of spaces.
fn plain(text: Str) -> Text {
  var made = "", is_after_space = false
  for letter in text.chars {
    if letter.is_space() {
      if not is_after_space { made.add(" ") }
    } else {
      made.push_char(if letter is '‘' | '’' { '\'' } else { letter })
    }

    is_after_space = letter.is_space()
  }

  made
}

// Two spellings have the same key just if they're one name.
pub fn name_key(name: Str) -> Text { plain(unicode.name_key(name)) }

pub fn is_same_name(a: Str, b: Str) -> Bool { name_key(a) == name_key(b) }

// Whether a list should offer this name for what's been typed so far.
pub fn has_part(name: Str, typed: Str) -> Bool { text_search.contains(plain(name), plain(typed)) }
