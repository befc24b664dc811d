// What's being tried is kept in the address, so that it's still there after a look at a pair or a
// chart. It's written as "ID=#333333;ID", with each color's id and then any entry for it. People
// may have saved such addresses, so they have to go on opening.
import ../../src/pairs { Swatch }
import ./trials { Trial }

pub fn of(tried: [Trial]) -> Text { write(Map.of(tried, it => (it.color.id, it.typed))) }

// A color that has been removed is left out.
pub fn trials_in(picks: Str, palette: [Swatch]) -> List<Trial> {
  parse(picks)
    .map((id, typed) => palette.first_where(it => it.id == id).map(color => Trial { color, typed }))
    .filter_map(it => it)
}

// A color that isn't there yet goes last.
pub fn with_entry(picks: Str, color_id: Str, typed: Text?) -> Text {
  var entries = parse(picks)
  entries[color_id] = typed
  write(entries)
}

pub fn without(picks: Str, color_id: Str) -> Text {
  var entries = parse(picks)
  entries.retain((id, _) => id != color_id)
  write(entries)
}

// If an id comes twice, the first counts.
fn parse(picks: Str) -> Map<Text, Text?> {
  var entries = Map<Text, Text?>()
  for pick in picks.split(';') {
    (id, typed) = pick.cut('=')
    if id != "" and not entries.has(id) { entries[id] = typed }
  }

  entries
}

fn write(entries: Map<Text, Text?>) -> Text {
  entries.map((id, typed) => id + (typed.map(text => "={text.replace(";", "")}") else "")).join(";")
}

test "an edit keeps the other colors in their order, and no entry can add a color" {
  expect with_entry("a=red;b;;a=blue;c=", "b", "#12;x=1") == "a=red;b=#12x=1;c="
  expect with_entry("a=red;b", "a", none) == "a;b" and with_entry("", "a", none) == "a"
  expect without("a;b=red;c;d", "a") == "b=red;c;d"
}
