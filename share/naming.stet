// When two names count as the same. src/names.stet says when a name is allowed.
import unicode
import ./slugs { signs }

// Two names count as the same if they share a key. They then differ only in capitals, spacing,
// punctuation or what can't be seen. One key won't do, since "Net-5" is both "Net -5" and "Net 5",
// which differ in a sign. The most exact comes first, so a refusal names the closest.
//
// The keys share one index, and each has a prefix so that it only meets others of its kind.
pub fn keys(name: Str) -> List<Text> {
  words = slugs.words_in(in_plain_forms(name))
  [
    spelling_key("dashes as signs: {with_dashes_as_signs(words)}"),
    spelling_key("dashes as hyphens: {with_dashes_as_hyphens(words)}"),

    // This catches any others that would share a CSS variable, such as "< 5" and "<-5".
    spelling_key("slug: {slugs.slug(name)}"),
  ]
}

// Every dash counts, but the spaces beside it don't. This catches "Net-5" and "Net -5".
fn with_dashes_as_signs(words: [Text]) -> Text { closed_up(words, signs + "-") }

// A dash between words is as good as a space. This catches "Net–5" and "Net 5".
fn with_dashes_as_hyphens(words: [Text]) -> Text {
  closed_up(words.filter(word => word != "-"), signs).replace(" ", "-")
}

// Two names are spelled alike if they differ only in capitals, in spaces at their ends, or in how
// an accent was typed. Don't use this to see if a name is taken, since it catches far fewer than
// `keys`. But no release has let two colors be spelled alike, so it picks out one of any two that
// now count as the same.
pub fn spelling_key(name: Str) -> Text { unicode.name_key(name) }

pub fn are_same(a: Str, b: Str) -> Bool {
  others = keys(b)
  keys(a).any(key => others.has(key))
}

// These two are for claims, whose proofs needn't look into how keys are made.
pub spec fn reads_as(a: Str, b: Str) -> Bool {
  opaque

  any key: Text { has_key(a, key) and has_key(b, key) }
}

pub spec fn has_key(name: Str, key: Text) -> Bool {
  opaque

  keys(name).has(key)
}

// Joins words with spaces, but not beside one of these signs.
fn closed_up(words: [Text], beside: Str) -> Text {
  var text = ""
  for word in words {
    if text.bytes.last() is some(end) and not beside.has(end) and not beside.has(word[0]) {
      text.add(" ")
    }

    text.add(word)
  }

  text
}

fn in_plain_forms(name: Str) -> Text {
  var plain = ""
  for character in name.chars {
    if plain_form(character) is some(form) { plain.add(form) } else { plain.push_char(character) }
  }

  plain
}

// The ranges are of full-width forms, and of the rest of Chinese and Japanese punctuation.
fn plain_form(character: Char) -> Text? {
  category = unicode.category(character)
  match character {
    _ if category is :dash_punctuation or other_dashes.has(character) => "-"
    _ if category is :initial_punctuation | :final_punctuation or other_quotes.has(character) => "'"
    '…' | '⋯' | '‥' => "..."
    '\u{3001}'..='\u{30FB}' | '\u{FE10}'..='\u{FE6F}' | '\u{FF01}'..='\u{FFEE}'
        if unicode.is_punctuation_or_symbol(character) => {
      narrow = unicode.nfkc("{character}")

      // A mark such as "。" has no form in ASCII, but divides words just as "." does.
      if narrow.size > 1 and category.label.starts_with("P") { " " } else { narrow }
    }
    else => none
  }
}

// Unicode doesn't class these as dashes or quotes: minus signs, a hyphen bullet and a swung dash,
// and then low quotes, primes, ornaments, an accent, and letters that are drawn as apostrophes.
const other_dashes: [Char] = [
  '\u{2212}', '\u{2D7}', '\u{207B}', '\u{208B}', '\u{2796}', '\u{2043}', '\u{2053}',
]

const other_quotes: [Char] = [
  '\u{201A}', '\u{201E}', '\u{2E42}', '\u{2032}', '\u{2033}', '\u{275B}', '\u{275C}', '\u{275D}',
  '\u{275E}', '\u{B4}', '\u{2BB}', '\u{2BC}',
]

test "each kind of key catches two names that the others miss" {
  for kind, (a, b) in [("Net-5", "Net -5"), ("Net–5", "Net 5"), ("< 5", "<-5")] {
    expect List.filled_by(3, i => keys(a)[i] == keys(b)[i]) == List.filled_by(3, i => i == kind)
  }
}
