// Tells whether two ids, or two type names, are the same to someone who reads them.

import unicode

// Names have the same key if they differ only in case, in spacing at their ends, in the kind or
// amount of space between words, in invisible characters, or in whether a letter such as å was
// typed as one character or two.
pub fn key(name: Str) -> Text {
  var visible = ""
  for c in name.chars {
    if c.is_space() or not is_invisible(c) { visible.push_char(c) }
  }

  folded = unicode.name_key(visible)
  unicode.words(folded).join(" ")
}

fn is_invisible(c: Char) -> Bool {
  unicode.is_default_ignorable(c) or (c.is_unsafe_to_print() and not is_escaped_byte(c))
}

// In an argument or a file's name, these stand for bytes that aren't UTF-8, such as Ø in Latin-1.
fn is_escaped_byte(c: Char) -> Bool { c is '\u{10fe80}'..='\u{10feff}' }
