// What a reader sees of a name.
import calls
import unicode

// Two names count as the same if they share a key. They then differ only in capitals, spacing,
// punctuation or what can't be seen. One key won't do, since "Net-5" is both "Net -5" and "Net 5",
// which differ in a sign. The most exact comes first.
pub fn keys(name: Str) -> List<Text> {
  words = words_in(in_plain_forms(name))
  hyphenated = closed_up(words.filter(word => word != "-"), signs).replace(" ", "-")
  [
    unicode.name_key("dashes as signs: {closed_up(words, signs + "-")}"),
    unicode.name_key("dashes as hyphens: {hyphenated}"),
    unicode.name_key("slug: {slug(name)}"),  // so that each color has a CSS variable of its own
  ]
}

pub fn are_same(a: Str, b: Str) -> Bool {
  others = keys(b)
  keys(a).any(key => others.has(key))
}

// These two are for claims, whose proofs needn't look into how keys are made.
pub spec fn reads_as(a: Str, b: Str) -> Bool {
  opaque

  any key: Text { has_key(a, key) and has_key(b, key) }
}

pub spec fn has_key(name: Str, key: Text) -> Bool {
  opaque

  keys(name).has(key)
}

// These and a minus can be all that tells two names apart, as in "A+" and "A-".
const signs = "+<>=%#$*"

// A name's words with hyphens between them. Dashboards go by this, so it mustn't change.
pub fn slug(name: Str) -> Text { words_in(name).filter(word => word != "-").join("-") }

// These are in lower case. Punctuation in ASCII only divides words, unless it's a sign.
fn words_in(name: Str) -> List<Text> {
  var spaced = ""
  for character in unicode.lower(as_seen(name)).chars {
    is_kept = character is 'a'..='z' | '0'..='9' | '-'
      or Int(character) > 127
      or signs.has(u8(Int(character)))
    spaced.push_char(if is_kept { character } else { ' ' })
  }

  spaced.words().list().map(word => Text(word))
}

// Joins words with spaces, but not beside one of these signs.
fn closed_up(words: [Text], beside: Str) -> Text {
  var text = ""
  for word in words {
    if text.bytes.last() is some(end) and not beside.has(end) and not beside.has(word[0]) {
      text.add(" ")
    }

    text.add(word)
  }

  text
}

fn in_plain_forms(name: Str) -> Text {
  var plain = ""
  for character in name.chars {
    if plain_form(character) is some(form) { plain.add(form) } else { plain.push_char(character) }
  }

  plain
}

// The ranges are of full-width forms, and of the rest of Chinese and Japanese punctuation.
fn plain_form(character: Char) -> Text? {
  category = unicode.category(character)
  match character {
    _ if category is :dash_punctuation or other_dashes.has(character) => "-"
    _ if category is :initial_punctuation | :final_punctuation or other_quotes.has(character) => "'"
    '…' | '⋯' | '‥' => "..."
    '\u{3001}'..='\u{30FB}' | '\u{FE10}'..='\u{FE6F}' | '\u{FF01}'..='\u{FFEE}'
        if unicode.is_punctuation_or_symbol(character) => {
      narrow = unicode.nfkc("{character}")

      // A mark such as "。" has no form in ASCII, but divides words just as "." does.
      if narrow.size > 1 and category.label.starts_with("P") { " " } else { narrow }
    }
    else => none
  }
}

// Unicode doesn't class these as dashes or quotes: minus signs, a hyphen bullet and a swung dash,
// and then low quotes, primes, ornaments, an accent, and letters that are drawn as apostrophes.
const other_dashes: [Char] = [
  '\u{2212}', '\u{2D7}', '\u{207B}', '\u{208B}', '\u{2796}', '\u{2043}', '\u{2053}',
]

const other_quotes: [Char] = [
  '\u{201A}', '\u{201E}', '\u{2E42}', '\u{2032}', '\u{2033}', '\u{275B}', '\u{275C}', '\u{275D}',
  '\u{275E}', '\u{B4}', '\u{2BB}', '\u{2BC}',
]

// This isn't a `where` on the saved types, so that a name from an earlier release still loads.
pub fn check_is_visible(name: Str, field: Str) {
  if as_seen(name).words().list().is_empty() {
    fail calls.invalid("Enter a name that can be seen.", field: field)
  }
}

// An override can have a name drawn as another: U+202E and then "yar" reads "ray". This is only for
// a name that's new, so that one from an earlier release keeps working.
pub fn check_has_no_override(name: Str) {
  if without_overrides(name) != name {
    why =
      "A name can't have U+202D or U+202E, which change the order that its letters are drawn in."
    fail calls.invalid(why, field: "name")
  }
}

pub fn without_overrides(name: Str) -> Text { name.replace("\u{202D}", "").replace("\u{202E}", "") }

fn as_seen(name: Str) -> Text {
  var seen = ""
  for character in name.chars {
    if is_gap(character) {
      seen.add(" ")
    } else if not unicode.is_default_ignorable(character) {
      seen.push_char(character)
    }
  }

  seen
}

// The last three are a blank of braille and two of Hangul.
fn is_gap(character: Char) -> Bool {
  character.is_space()
    or unicode.category(character) is :control
    or character is '\u{2800}' | '\u{3164}' | '\u{FFA0}'
}
