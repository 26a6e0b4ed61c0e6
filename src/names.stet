// Which names count as the same, and who may have one. The history shows who wrote something by
// name alone, so no two people may share one.
import calls
import unicode
import server/backend { Tx }
import ../share/texts { Name }
import ./state { State }
import ./truth

// People whose name was shared or blank before that was refused may keep it, just as it's spelled.
pub fn give(edit db: State, tx: Tx, id: Str, name: Name) {
  claim succeeds
    == ((old db).names.row(id) == name
      or (is_visible(name) and truth.is_free_name(old db, tx, id, name)))
  claim if succeeds {
    db.names.row(id) == name and db.names.differs_only_at((old db).names, id)
  }

  // That a new name is free, in the index's terms, which the proof of `State.rules` needs.
  claim if succeeds and (old db).names.row(id) != name {
    every other: Text {
      other == id
        or tx.members.get(other) is none
        or not db.names.rows_with(it => it.key, key(name)).has(other)
    }
  }

  if db.names.get(id) == name { return }
  check_is_visible(name)
  if not is_free(db, tx, id, name) {
    fail calls.invalid("Someone in the firm already has that name.")
  }

  db.names.put(id, name)
}

// For a partner whom the server's settings add, and who mustn't be refused.
pub fn give_placeholder(edit db: State, tx: Tx, id: Str) {
  var name: Name = "Partner", number = 1
  while not is_free(db, tx, id, name) {
    number += 1
    name = "Partner {number}"
  }

  db.names.put(id, name)
}

// Every account holds its name, even if it's invited or disabled. A withdrawn invitation has none.
fn is_free(db: State, tx: Tx, own_id: Str, name: Str) -> Bool {
  claim result == truth.is_free_name(db, tx, own_id, name)

  namesakes = db.names.all_with_key(it => it.key, key(name)).keys()
  namesakes.all(id => id == own_id or tx.members.get(id) is none)
}

// Two names have the same key if they differ only in case, spaces or invisible characters.
pub fn key(name: Str) -> Text {
  var visible = ""
  for c in name.chars {
    if not is_unseen(c) { visible.push_char(c) }
  }

  // Turkish pairs ı with I and i with İ, which name_key keeps apart.
  unicode.name_key(visible).replace("ı", "i").replace("i\u{307}", "i")
}

pub fn is_visible(name: Str) -> Bool { name.chars.any(c => not is_unseen(c)) }

pub fn check_is_visible(name: Str, field: Str? = none) {
  claim succeeds == is_visible(name)

  if not is_visible(name) {
    fail calls.invalid("Enter a name with something visible in it.", field: field)
  }
}

const blank_braille_cell = '\u{2800}'

fn is_unseen(c: Char) -> Bool {
  c.is_space()
    or c == blank_braille_cell
    or unicode.is_default_ignorable(c)
    or unicode.category(c) is :control | :format
}
