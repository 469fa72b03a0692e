// Wording that the server and the page share. Numbers are spelled out, since screen readers differ
// in how they say "3rd".
import unicode

const first_twenty: List<Text> = [
  "first", "second", "third", "fourth", "fifth", "sixth", "seventh", "eighth", "ninth", "tenth",
  "eleventh", "twelfth", "thirteenth", "fourteenth", "fifteenth", "sixteenth", "seventeenth",
  "eighteenth", "nineteenth", "twentieth",
]

pub fn ordinal(position: Int) -> Text {
  match position {
    1..=20 => first_twenty[position - 1]
    21..=29 => "twenty-{first_twenty[position - 21]}"
    30 => "thirtieth"
    else => "number {position}"
  }
}

pub fn from_the_left(position: Int) -> Text { "{ordinal(position)} from the left" }

pub fn capitalized(text: Str) -> Text {
  var result = ""
  for letter in text.chars {
    result.push_char(if result.is_empty() { unicode.title_char(letter) } else { letter })
  }

  result
}

// Gives "salt", "salt and sugar" or "salt, sugar and flour".
pub fn listed(names: [Text]) -> Text {
  last = names.last() else return ""
  if names.size == 1 { last } else { "{names[..names.size - 1].join(", ")} and {last}" }
}

// The claims about the report call `ordinal`, so only this would notice a wrong word.
expect List.filled_by(30, index => ordinal(index + 1)).join(" ")
  == """
    first second third fourth fifth sixth seventh eighth ninth tenth eleventh twelfth thirteenth
    fourteenth fifteenth sixteenth seventeenth eighteenth nineteenth twentieth twenty-first
    twenty-second twenty-third twenty-fourth twenty-fifth twenty-sixth twenty-seventh twenty-eighth
    twenty-ninth thirtieth
    """.replace("\n", " ")

expect from_the_left(3) == "third from the left"
expect capitalized("épices de Noël") == "Épices de Noël"
expect listed(["a"]) == "a" and listed(["a", "b"]) == "a and b"
expect listed(["a", "b", "c"]) == "a, b and c"
