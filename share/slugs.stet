// A name's slug, which makes its color's CSS variable.
//
// Dashboards go by those variables, so NOTHING IN THIS FILE MAY CHANGE ITS ANSWERS. naming.stet
// builds on `words_in` and `signs`. To compare names differently, change a name there, before or
// after it comes through here, as `in_plain_forms` does.
import unicode

// A name's words with hyphens between them.
pub fn slug(name: Str) -> Text { words_in(name).filter(word => word != "-").join("-") }

// These and a minus can be all that tells two names apart, as in "A+" and "A-".
pub const signs = "+<>=%#$*"

// These are in lower case. Punctuation in ASCII only divides words, unless it's a sign.
pub fn words_in(name: Str) -> List<Text> {
  var spaced = ""
  for character in unicode.lower(as_seen(name)).chars {
    is_kept = character is 'a'..='z' | '0'..='9' | '-'
      or Int(character) > 127
      or signs.has(u8(Int(character)))
    spaced.push_char(if is_kept { character } else { ' ' })
  }

  spaced.words().list().map(word => Text(word))
}

// Each gap becomes a space, and what takes no room is left out.
pub fn as_seen(name: Str) -> Text {
  var seen = ""
  for character in name.chars {
    if is_gap(character) {
      seen.add(" ")
    } else if not unicode.is_default_ignorable(character) {
      seen.push_char(character)
    }
  }

  seen
}

// The last three are a blank of braille and two of Hangul.
fn is_gap(character: Char) -> Bool {
  character.is_space()
    or unicode.category(character) is :control
    or character is '\u{2800}' | '\u{3164}' | '\u{FFA0}'
}

test "slugs are the ones that dashboards already go by" {
  expect slug("Net  Revenue (EU)") == "net-revenue-eu"
  expect slug("A+<>=%#$*") == "a+<>=%#$*"
  expect ["Net-5", "Net -5", "Net - 5", "Rh -"].map(name => slug(name))
    == ["net-5", "net--5", "net-5", "rh"]
  expect ["Men's", "Men’s", "2024–25", "COÛT"].map(name => slug(name))
    == ["men-s", "men’s", "2024–25", "coût"]
  expect slug("a\u{200B}b\u{A0}c\u{1}d\u{2800}e\u{3164}f\u{FFA0}g") == "ab-c-d-e-f-g"
}
