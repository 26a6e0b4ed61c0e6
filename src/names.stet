// Which names count as the same, and which as blank. This goes for people, architects and projects.
import unicode

// Two names have the same key if they differ only in case, spaces or invisible characters.
pub fn key(name: Str) -> Text {
  var visible = ""
  for c in name.chars {
    if not is_unseen(c) { visible.push_char(c) }
  }

  // Turkish pairs ı with I and i with İ, which name_key keeps apart.
  unicode.name_key(visible).replace("ı", "i").replace("i\u{307}", "i")
}

pub fn is_visible(name: Str) -> Bool { name.chars.any(c => not is_unseen(c)) }

const blank_braille_cell = '\u{2800}'

fn is_unseen(c: Char) -> Bool {
  c.is_space()
    or c == blank_braille_cell
    or unicode.is_default_ignorable(c)
    or unicode.category(c) is :control | :format
}
