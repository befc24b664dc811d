// What a reader sees of a name.
import calls
import unicode

// The same for two names that differ only in capitals, spacing, punctuation or what can't be seen.
// No two colors may share it, so each has a slug of its own.
pub fn key(name: Str) -> Text { unicode.name_key(slug(name)) }

// These can be all that tells two names apart, as in "A+" and "A-".
const signs = ascii_set("+-<>=%#$*")

// A name's words in lower case, with hyphens between them. Other punctuation only divides words.
pub fn slug(name: Str) -> Text {
  var spaced = ""
  for character in unicode.lower(as_seen(name)).chars {
    is_kept =
      character is 'a'..='z' | '0'..='9' or Int(character) > 127 or signs.has(u8(Int(character)))
    spaced.push_char(if is_kept { character } else { ' ' })
  }

  spaced.words().list().filter(word => word != "-").join("-")
}

// This isn't a `where` on the saved types, so that a name from an earlier release still loads.
pub fn check_is_visible(name: Str, field: Str) {
  if as_seen(name).words().list().is_empty() {
    fail calls.invalid("Enter a name that can be seen.", field: field)
  }
}

// An override can have a name drawn as another: U+202E and then "yar" reads "ray". This is only for
// a name that's new, so that one from an earlier release keeps working.
pub fn check_has_no_override(name: Str) {
  if without_overrides(name) != name {
    why = "A name can't have U+202D or U+202E, which change the order that its letters are drawn in."
    fail calls.invalid(why, field: "name")
  }
}

pub fn without_overrides(name: Str) -> Text { name.replace("\u{202D}", "").replace("\u{202E}", "") }

fn as_seen(name: Str) -> Text {
  var seen = ""
  for character in name.chars {
    if is_gap(character) {
      seen.add(" ")
    } else if not unicode.is_default_ignorable(character) {
      seen.push_char(character)
    }
  }

  seen
}

// The last three are a blank of braille and two of Hangul.
fn is_gap(character: Char) -> Bool {
  character.is_space()
    or unicode.category(character) is :control
    or character is '\u{2800}' | '\u{3164}' | '\u{FFA0}'
}
