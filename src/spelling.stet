// Compares names by how they read, since one that's pasted often has characters that nobody typed.
import unicode
import ./state { blank_label_message }

// Two names have the same key if they differ only in case, in the width of their letters, in the
// kind of a dash, in the kind or length of a space, or in characters that can't be seen.
pub fn key(name: Str) -> Text {
  var plain = ""
  for char in unicode.nfkd(name).chars {
    // By now İ is an I and a separate dot.
    is_dot_of_i = char == '\u{307}' and plain.ends_with("i")
    if not is_invisible(char) and not is_dot_of_i { plain.push_char(plain_form(char)) }
  }

  unicode.name_key(unicode.words(plain).join(" "))
}

// In Turkish, I is the capital of ı and İ of i, so all four count as one letter.
fn plain_form(char: Char) -> Char {
  if char is 'I' | 'ı' { 'i' } else if is_dash(char) { '-' } else { char }
}

// U+2800 is a blank braille cell.
fn is_invisible(char: Char) -> Bool {
  match unicode.category(char) {
    :format => true
    :control => not char.is_space()
    else => unicode.is_default_ignorable(char) or char == '\u{2800}'
  }
}

// The others are two minus signs, a hyphen bullet, and what a Japanese keyboard gives for a dash.
fn is_dash(char: Char) -> Bool {
  unicode.category(char) is :dash_punctuation
    or char is '\u{2212}' | '\u{2d7}' | '\u{2043}' | '\u{30fc}'
}

// Why a name can't be used, if it shows as nothing or its characters may show in another order.
// This isn't in `Label`, since a book that already has such a name has to open.
pub fn flaw(name: Str) -> Text? {
  if key(name).is_empty() { return blank_label_message }
  for char in name.chars {
    if char is '\u{202a}'..='\u{202e}' | '\u{2066}'..='\u{2069}' {
      return "This has a hidden character. Please type it again."
    }
  }

  none
}
