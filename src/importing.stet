// Adding a theme's colors to the palette, from the JSON that Export gives.
import calls
import json
import server/backend { Tx }
import ../share/import_size { max_entries }
import ../share/shades { Shade, hex }
import ./names { has_name, is_called }
import ./palette
import ./register { Color, Name, Register, bad_name }
import ./rules
import ./state { State }

pub data Imported { added: Int, already_there: Int }

// An entry as it's written. `value` is none if it isn't a string.
data Entry { name: Text, value: Text? }

// This is one change, so a refusal also undoes the entries before it. The text is read here, and
// not in the page, since the first entry that can't be taken depends on the palette too.
export mutation paste(edit db: State, edit tx: Tx, text: Text) -> Imported {
  edit register = db.register_to(:design, tx)
  take_entries(edit register, edit tx, entries_in(text))
}

fn take_entries(edit register: Register, edit tx: Tx, entries: [Entry]) -> Imported {
  // Each color that's listed is then there, with the shade given.
  claim if succeeds {
    every entry in entries { agrees(register, entry) }
  }

  // It adds only what's listed, and leaves the other colors, the charts and all else as they were.
  claim adds_only(old register, register, entries)
  claim identical(register, Register {
    ..old register,
    colors: register.colors,
    history: register.history,
  })

  // If it lists only names that the palette has, as an export does, nothing changes at all.
  claim if entries.all(entry => has_name(old register, entry.name)) {
    identical(register, old register)
  }

  // The proofs of `State.rules` rest on these two.
  claim extends_history(old register, register, tx)
  claim if succeeds { adds_by_the_rules(old register, register, tx.role) }

  var added = 0, color_ids = List<Text>()
  for at, entry in entries {
    invariant every i in 0..at { agrees(register, entries[i]) }
    invariant adds_only(old register, register, entries)
    invariant adds_by_the_rules(old register, register, tx.role)
    invariant extends_history(old register, register, tx)
    invariant if entries.all(it => has_name(old register, it.name)) {
      identical(register, old register)
    }

    (id, is_new) = take_entry(edit register, edit tx, entry, color_ids) catch refusal {
      quoted = names.without_overrides(entry.name)  // or the reason could be drawn backward
      fail calls.invalid("Entry {at + 1}, “{quoted}”: {refusal.message}")
    }

    color_ids.push(id)
    if is_new { added += 1 }
  }

  Imported { added, already_there: entries.size - added }
}

fn entries_in(text: Str) -> List<Entry> {
  example = `{"Revenue": "#1F77B4"}`

  // A name that's repeated is kept, so that it can be refused in its turn.
  document = json.parse_with(text, json.Options { allow_duplicates: true }) catch _ {
    fail calls.invalid("This can't be read as JSON. Paste an object such as {example}.")
  }

  members = document.root().as_object()
    else fail calls.invalid("This isn't an object of names and shades, such as {example}.")

  var entries = List<Entry>()
  for member in members {
    entries.push(Entry { name: member.name, value: member.value.as_text() })
  }

  if not (1 <= entries.size <= max_entries) {
    fail calls.invalid(
      "An import takes from 1 to {max_entries} colors, and this has {entries.size}."
    )
  }

  entries
}

// Returns the id of the entry's color, and whether it added that. `earlier_ids` are those of the
// entries before it.
fn take_entry(
  edit register: Register,
  edit tx: Tx,
  entry: Entry,
  earlier_ids: [Text],
) -> (Text, Bool) {
  claim if succeeds { agrees(register, entry) }
  claim adds_only(old register, register, [entry])
  claim if has_name(old register, entry.name) { identical(register, old register) }
  claim extends_history(old register, register, tx)
  claim if succeeds { adds_by_the_rules(old register, register, tx.role) }
  claim every id: Text {
    if (old register).colors.row(id) is none and register.colors.row(id) is not none {
      every key: Text { register.former_names.row((id, key)) is none }
    }
  }

  name = Name.of(entry.name) else fail calls.invalid(bad_name)
  match names.color_called(register, name) {
    none => (add_new(edit register, edit tx, name, shade_in(entry)), true)
    some(id) => {
      check_already_there(register, id, entry, earlier_ids)
      (id, false)
    }
  }
}

fn add_new(edit register: Register, edit tx: Tx, name: Name, shade: Shade) -> Text {
  id = palette.insert(edit register, edit tx, name, "", shade)
  rule_out_former_names(register, id)
  id
}

// This is only for the proof of `adds_by_the_rules`. The earlier entries' names were checked
// without this color, so it mustn't have had any of them, and the prover can't tell that its id is
// new.
fn rule_out_former_names(register: Register, new_id: Text) {
  if register.former_names.count_under(new_id) > 0 { panic("a new id has no former names") }
}

// A color that's in the palette may be listed once, in the shade that it has.
fn check_already_there(register: Register, id: Text, entry: Entry, earlier_ids: [Text]) {
  if earlier_ids.find(id) is some(at) {
    fail calls.invalid("Entry {at + 1} already has that name.")
  }

  (color, shade) = (palette.find(register, id), shade_in(entry))
  if color.shade != shade {
    fail calls.invalid(
      "{color.name} is {hex(color.shade)} in the palette, and only an adopted proposal changes a shade. Propose {hex(shade)} for it, or leave it out."
    )
  }
}

fn shade_in(entry: Entry) -> Shade {
  written = entry.value else fail calls.invalid(`Put its shade in quotes, such as "#1F77B4".`)
  if shades.parse_color(written) is none { fail calls.invalid(shades.bad_shade) }
  shades.parse(written) else fail calls.invalid("Its shade isn't opaque.")
}

// ## What the claims mean

spec fn agrees(register: Register, entry: Entry) -> Bool {
  any id: Text {
    register.colors.row(id) is some(color)
      and entry.shade() == color.shade
      and is_called(color, entry.name)
  }
}

spec fn adds_only(before: Register, after: Register, entries: [Entry]) -> Bool {
  every id: Text {
    identical(after.colors.row(id), before.colors.row(id))
      or (before.colors.row(id) is none
        and after.colors.row(id) is some(color)
        and color.usage == ""
        and entries.any(entry => entry.name == color.name and entry.shade() == color.shade))
  }
}

// Each new color has an entry in the history, and a name that its author may give it.
spec fn adds_by_the_rules(before: Register, after: Register, rank: Int) -> Bool {
  every id: Text {
    if before.colors.row(id) is none and after.colors.row(id) is some(color) {
      rules.adds_entry(before, after, color.shade)
        and names.may_have_name(after, id, color.name, rank)
    }
  }
}

spec fn extends_history(before: Register, after: Register, tx: Tx) -> Bool {
  after.history.has_same_origin(before.history) and every id: Text {
    identical(after.history.row(id), before.history.row(id))
      or (before.history.row(id) is none
        and after.history.row(id) is some(event)
        and (event.actor_id == tx.user_id and event.at == tx.now))
  }
}

spec fn Entry.shade(self) -> Shade? { shades.parse(try @value) }
