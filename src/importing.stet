// Adding a theme's colors to the palette, from the JSON that Export gives.
import calls
import json
import unicode
import server/backend { Tx }
import ../share/naming
import ../share/shades { Shade, hex }
import ./palette
import ./register { Color, Name, Register }
import ./state { State }

pub data Imported { added: Int, already_there: Int }

// An entry as it's written. `value` is none if it isn't a string.
data Entry { name: Text, value: Text? }

const max_entries = 200

// This is one change, so a refusal also undoes the entries before it. The text is read here, and
// not in the page, since the first entry that can't be taken depends on the palette too.
export mutation paste(edit db: State, edit tx: Tx, text: Text) -> Imported {
  edit register = db.register_to(:design, tx)
  entries = entries_in(text)
  var added = 0
  keys = entries.map(entry => naming.key(entry.name))
  for at, entry in entries {
    is_new = take_entry(edit register, edit tx, entry, keys[..at]) catch refusal {
      fail calls.invalid("Entry {at + 1}, “{entry.name}”: {refusal.message}", field: "text")
    }

    if is_new { added += 1 }
  }

  Imported { added, already_there: entries.size - added }
}

fn entries_in(text: Str) -> List<Entry> {
  example = `{"Revenue": "#1F77B4"}`

  // A name that's repeated is kept, so that it can be refused in its turn.
  document = json.parse_with(text, json.Options { allow_duplicates: true }) catch _ {
    fail calls.invalid(
      "This can't be read as JSON. Paste an object such as {example}.",
      field: "text",
    )
  }

  members = document.root().as_object() else fail calls.invalid(
    "This isn't an object of names and shades, such as {example}.",
    field: "text",
  )

  var entries = List<Entry>()
  for member in members {
    entries.push(Entry { name: member.name, value: member.value.as_text() })
  }

  if not (1 <= entries.size <= max_entries) {
    why = "An import takes from 1 to {max_entries} colors, and this has {entries.size}."
    fail calls.invalid(why, field: "text")
  }

  entries
}

// Returns whether it added a color.
fn take_entry(edit register: Register, edit tx: Tx, entry: Entry, earlier_keys: [Text]) -> Bool {
  name = Name.of(entry.name) else fail calls.invalid("Enter a name of up to 60 characters.")
  naming.check_is_visible(name, "text")
  if earlier_keys.find(naming.key(name)) is some(at) {
    fail calls.invalid("Entry {at + 1} already has that name.")
  }

  shade = shade_in(entry)
  color = color_called(register, name) else {
    _ = palette.insert(edit register, edit tx, name, "", shade)
    return true
  }

  if color.shade != shade {
    fail calls.invalid(
      "{color.name} is {hex(color.shade)} in the palette, and only an adopted proposal changes a shade. Propose {hex(shade)} for it, or leave it out."
    )
  }

  false
}

fn shade_in(entry: Entry) -> Shade {
  written = entry.value else fail calls.invalid(`Put its shade in quotes, such as "#1F77B4".`)
  shades.parse(written) else fail calls.invalid(
    if shades.parse_color(written) is none {
      "Enter a shade such as #1F77B4."
    } else {
      "Its shade isn't opaque."
    }
  )
}

// An earlier release may have saved two whose names now count as one, so the spelling comes first.
fn color_called(register: Register, name: Str) -> Color? {
  if register.colors.find(it => it.name, unicode.name_key(name)) is some((_, color)) {
    return color
  }

  register.colors.get(try register.holders_of(naming.key(name)).first())
}
