// Compares names by how they read, since one that's pasted often has characters that nobody typed.
import unicode

// Two names have the same key if they differ only in case, in the width of their letters, in the
// kind of a dash, in the kind or length of a space, or in characters that can't be seen.
pub fn key(name: Str) -> Text {
  var plain = ""
  for char in unicode.nfkc(name).chars {
    if not is_invisible(char) {
      plain.push_char(if is_dash(char) { '-' } else { char })
    }
  }

  unicode.name_key(unicode.words(plain).join(" "))
}

fn is_invisible(char: Char) -> Bool {
  unicode.is_default_ignorable(char) or (unicode.category(char) is :control and not char.is_space())
}

fn is_dash(char: Char) -> Bool { unicode.category(char) is :dash_punctuation or char == '−' }
