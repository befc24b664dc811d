// Names some of a proposal's pairs in a sentence.

// Twenty colors can have hundreds of pairs, which nobody could read there.
const max_named = 6

// If the proposal has just one color, its neighbors' names are enough.
pub fn listed(names: [(Text, Text)], color_count: Int) -> Text {
  if color_count == 1 { return names.map(it => it.1).join(", ") }
  named = names[..min(names.size, max_named)].map(((a, b)) => "{a} and {b}").join("; ")
  rest = names.size - max_named
  if rest > 0 { "{named}; and {rest.with_noun("more pair", "more pairs")}" } else { named }
}

test "several colors' pairs are named up to six, and one color's neighbors all are" {
  names = List.filled_by(7, i => (Text("A"), "{i}"))
  expect listed(names, 1) == "0, 1, 2, 3, 4, 5, 6"
  expect listed(names[..6], 2) == "A and 0; A and 1; A and 2; A and 3; A and 4; A and 5"
  expect listed(names, 2) == "{listed(names[..6], 2)}; and 1 more pair"
}
