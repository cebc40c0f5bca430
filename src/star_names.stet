// What a star's name may be, and which spellings count as one name.
import unicode

// Saved stars are read as this type, so it can't be narrowed. It lets through a name that's
// invisible or isn't safe to show, which a new star can't have.
pub type StarName = Text
  where it.size <= 100 and not unicode.name_key(it).replace(" ", "").is_empty(),
    "must be a name of at most 100 bytes"

pub type NewName = StarName
  where not name_key(it).is_empty(), "must have a visible character",
    is_safe_to_show(it), "can't have a control character, a line break or a change of direction"

// Catalog names are spelled loosely, so "TIC 123" and "tic123" have the same key, however they were
// typeset and whatever invisible character was pasted with them. Signs and dots count, since
// "BD+20 307" and "BD-20 307" are different stars.
pub fn name_key(name: Str) -> Text {
  var plain = ""
  for char in unicode.nfkd(name).chars {
    if is_visible(char) {
      plain.push_char(if is_dash(char) { '-' } else { char })
    }
  }

  unicode.name_key(plain)
}

const minus_sign: Char = '\u{2212}'
const swung_dash: Char = '\u{2053}'

fn is_dash(char: Char) -> Bool {
  unicode.category(char) is :dash_punctuation or char == minus_sign or char == swung_dash
}

const braille_blank: Char = '\u{2800}'

fn is_visible(char: Char) -> Bool {
  not char.is_space()
    and not unicode.is_default_ignorable(char)
    and unicode.category(char) is not (:control | :format)
    and char != braille_blank
}

// Controls, line breaks and changes of direction can garble the text around a name. This isn't
// `Char.is_unsafe_to_print`, which refuses more.
pub fn is_safe_to_show(name: Str) -> Bool {
  not name.chars.any(char => {
    char is '\u{0}'..='\u{1f}' | '\u{7f}'..='\u{9f}' | '\u{2028}'..='\u{202e}'
      | '\u{2066}'..='\u{2069}'
  })
}
