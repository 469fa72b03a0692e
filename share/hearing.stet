// The differences between names that she can't hear, which the page's searches ignore. The server
// ignores them too, and src/names.stet has the rest of what makes two names the same.
import text_search
import unicode

// A name without the differences that she can't hear, apart from capitals: the kind of apostrophe,
// repeated spaces, zero-width spaces, one closing period and spaces at either end.
pub fn as_heard(name: Str) -> Text {
  var plain = "", is_after_space = false
  for letter in name.chars {
    if letter is '\u{200b}' | '\u{2060}' | '\u{feff}' { continue }
    if letter.is_space() and is_after_space { continue }
    is_after_space = letter.is_space()
    plain.push_char(if letter is '’' | '‘' | 'ʼ' { '\'' } else { letter })
  }

  trimmed = unicode.trim(plain)
  unicode.trim(trimmed.strip_suffix(".") else trimmed)
}

pub fn is_found_by(name: Str, sought: Str) -> Bool {
  text_search.contains(as_heard(name), as_heard(sought))
}

expect as_heard(" za’atar \u{200b} mix .\u{200b} ") == "za'atar mix"
