// Names for generated tests: a few that are wanted, each spelled in many ways that count as one.

pub type Wanted = lee | kim | joy

pub table Gap | text: Str {
  nothing     | ""
  space       | " "
  hidden      | "\u{200B}"
}

pub data Spelling { wanted: Wanted, letters: [(Bool, Gap); 3] }

pub fn Spelling.text(self) -> Text {
  var typed = ""
  for i, (is_capital, gap) in @letters {
    letter = @wanted.name[i..i + 1]
    typed += "{if is_capital { letter.upper_ascii() } else { letter }}{gap.text}"
  }

  typed
}

pub const blank_refusal = "Enter a name with something visible in it."
