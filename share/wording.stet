// How a sentence speaks of a proposal and its pairs, which depends on how many colors it has.
import ./shades { Shade, hex }

pub type Wording = one_color(Shade) | several_colors

// These are the proposal's new shades.
pub fn of(proposed: [Shade]) -> Wording {
  if proposed is [only] { :one_color(only) } else { :several_colors }
}

pub table Phrase | for_one: Str                               | for_several: Str {
  uncleared      | "isn't cleared against"                    | "isn't cleared for"
  unseconded     | "needs a second person for"                | "needs a second person for"
  judged         | "has judged it against"                    | "has judged its shades for"
  not_judged     | "hasn't judged this similar shade against" | "hasn't judged the similar shades of"
}

// What to call the proposal.
pub fn Wording.subject(self) -> Text {
  match self {
    :one_color(shade) => hex(shade)
    :several_colors => "it"
  }
}

// The phrase, and then the pairs that it's about. For one color, its neighbors' names are enough.
pub fn Wording.say(self, phrase: Phrase, pairs: [(Text, Text)]) -> Text {
  match self {
    :one_color(_) => "{phrase.for_one} {pairs.map(it => it.1).join(", ")}"
    :several_colors => "{phrase.for_several} {listed(pairs)}"
  }
}

// Twenty colors can have hundreds of pairs, which nobody could read in a sentence.
const max_named = 6

fn listed(pairs: [(Text, Text)]) -> Text {
  named = pairs[..min(pairs.size, max_named)].map(((a, b)) => "{a} and {b}").join("; ")
  rest = pairs.size - max_named
  if rest > 0 { "{named}; and {rest.with_noun("more pair", "more pairs")}" } else { named }
}

test "several colors' pairs are named up to six, and one color's neighbors all are" {
  pairs = List.filled_by(7, i => (Text("A"), "{i}"))
  six = "isn't cleared for A and 0; A and 1; A and 2; A and 3; A and 4; A and 5"
  expect of([0]).say(:uncleared, pairs) == "isn't cleared against 0, 1, 2, 3, 4, 5, 6"
  expect of([0, 1]).say(:uncleared, pairs[..6]) == six
  expect of([0, 1]).say(:uncleared, pairs) == "{six}; and 1 more pair"
}
