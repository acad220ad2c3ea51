// Compares names by how they read, since one that's pasted often has characters that nobody typed.
import unicode

// Two names have the same key if they differ only in case, in the width of their letters, in the
// kind of a dash, in the kind or length of a space, or in characters that can't be seen.
pub fn key(name: Str) -> Text {
  var plain = ""
  for char in unicode.nfkd(name).chars {
    // By now İ is an I and a separate dot.
    is_dot_of_i = char == '\u{307}' and plain.ends_with("i")
    if not is_invisible(char) and not is_dot_of_i { plain.push_char(plain_form(char)) }
  }

  unicode.name_key(unicode.words(plain).join(" "))
}

// In Turkish, I is the capital of ı and İ of i, so all four count as one letter.
fn plain_form(char: Char) -> Char {
  if char is 'I' | 'ı' { 'i' } else if is_dash(char) { '-' } else { char }
}

fn is_invisible(char: Char) -> Bool {
  unicode.is_default_ignorable(char) or (unicode.category(char) is :control and not char.is_space())
}

fn is_dash(char: Char) -> Bool { unicode.category(char) is :dash_punctuation or char == '−' }
