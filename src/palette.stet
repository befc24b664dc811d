// The named colors.
import calls { Edit, Seen }
import unicode
import server/backend { Tx, User }
import ../share/shades { Shade, hex }
import ./history
import ./names
import ./pairs { Swatch }
import ./register { Color, Name, Register, Remark, one_shade }
import ./state { State }
import ./surroundings { Surroundings }

// All that a designer can edit directly. A shade changes only by a proposal.
pub data Label { name: Name, usage: Remark }

pub data ColorPage { swatch: Swatch, label: Label, surroundings: Surroundings, may_remove: Bool }

export query swatches(user: User, db: State) -> List<Swatch> {
  saved = db.register_for(user).colors.all().to_list()
  saved
    .map(((id, color)) => Swatch.of(id, color))
    .sorted_by(swatch => unicode.name_key(swatch.name))
}

export query one(user: User, db: State, id: Text) -> ColorPage {
  register = db.register_for(user)
  color = find(register, id)
  ColorPage {
    swatch: Swatch.of(id, color),
    label: Label { name: color.name, usage: color.usage },
    surroundings: surroundings.around(db, user, one_shade(id, color.shade), proposer_id: none),
    may_remove: not register.uses_color(id),
  }
}

pub fn find(register: Register, id: Str) -> Color {
  register.colors.get(id) else fail calls.not_found("That color isn't in the palette.")
}

export mutation add(edit db: State, edit tx: Tx, shade: Shade, name: Name, usage: Remark) -> Text {
  edit register = db.register_to(:design, tx)
  insert(edit register, edit tx, name, usage, shade)
}

pub fn insert(
  edit register: Register,
  edit tx: Tx,
  name: Name,
  usage: Remark,
  shade: Shade,
) -> Text {
  id = tx.new_id()
  names.check_color(register, id, name, tx.role)
  register.colors.insert(id, Color { name, usage, shade })
  history.record(edit register, edit tx, "added the color {name}, {hex(shade)}", [shade])
  id
}

export mutation relabel(edit db: State, edit tx: Tx, id: Text, change: Edit<Label>) -> Label {
  edit register = db.register_to(:design, tx)
  saved = find(register, id)
  label = change.over(Label { name: saved.name, usage: saved.usage })
  if label.name == saved.name and label.usage == saved.usage { return label }
  if label.name != saved.name {
    names.check_color(register, id, label.name, tx.role)
    register.former_names.insert((id, tx.new_id()), saved.name)
  }

  register.colors.put(id, Color { ..saved, name: label.name, usage: label.usage })
  deed = if label.name == saved.name {
    "changed what {saved.name} stands for"
  } else {
    "renamed {saved.name} to {label.name}"
  }

  history.record(edit register, edit tx, deed, [saved.shade])
  label
}

export mutation remove(edit db: State, edit tx: Tx, seen: Seen<Swatch>) {
  edit register = db.register_to(:design, tx)
  id = seen.value.id
  color = find(register, id)
  seen.check_unchanged(Swatch.of(id, color))
  if register.uses_color(id) {
    fail calls.invalid("{color.name} can't be removed, since a chart or an open proposal uses it.")
  }

  register.colors.remove(id)
  _ = register.former_names.remove_range(:under(id))
  history.record(edit register, edit tx, "removed the color {color.name}", [color.shade])
}
