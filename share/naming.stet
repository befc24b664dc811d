// What a reader sees of a name.
import calls
import unicode

// The same for two names that differ only in capitals, spacing or what can't be seen.
pub fn key(name: Str) -> Text { unicode.name_key(words(name).join(" ")) }

// This isn't a `where` on the saved types, so that a name from an earlier release still loads.
pub fn check_is_visible(name: Str, field: Str) {
  if words(name).is_empty() { fail calls.invalid("Enter a name that can be seen.", field: field) }
}

fn words(name: Str) -> List<Text> {
  var seen = ""
  for character in name.chars {
    if is_gap(character) {
      seen.add(" ")
    } else if not unicode.is_default_ignorable(character) {
      seen.push_char(character)
    }
  }

  seen.words().list().map(word => Text(word))
}

// The last three are a blank of braille and two of Hangul.
fn is_gap(character: Char) -> Bool {
  character.is_space()
    or unicode.category(character) is :control
    or character is '\u{2800}' | '\u{3164}' | '\u{FFA0}'
}
