// Which names are the same, however they were typed.
import unicode

// Two names match if they have the same key. NOTES.md lists the differences that it ignores.
pub fn key(name: Str) -> Text {
  // Invisible characters go first, since one can come between a letter and its accent.
  folded = unicode.name_key(plainly_typed(name))

  // Folding leaves İ as an i and a separate dot.
  if not folded.contains("\u{307}") { return folded }
  unicode.name_key(without_dots_on_i(unicode.nfd(folded)))
}

fn plainly_typed(name: Str) -> Text {
  var plain = ""
  for char in name.chars {
    if unicode.is_default_ignorable(char) { continue }
    match char {
      'ı' => plain.push('i')
      '‘' | '’' => plain.push('\'')
      _ if char.is_space() => if not plain.ends_with(" ") { plain.push(' ') }
      else => plain.push_char(char)
    }
  }

  plain
}

fn without_dots_on_i(decomposed: Str) -> Text {
  var kept = "", is_on_i = false
  for char in decomposed.chars {
    if is_on_i and char == '\u{307}' { continue }
    is_on_i = char == 'i' or (is_on_i and sorts_before_dot(char))
    kept.push_char(char)
  }

  kept
}

// Decomposing puts some accents, such as those below a letter, between the letter and its dot.
fn sorts_before_dot(char: Char) -> Bool { unicode.nfd("\u{307}{char}").starts_with("{char}") }
