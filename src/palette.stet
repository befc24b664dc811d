// The named colors.
import calls
import unicode
import server/backend { Tx, User }
import ../share/shades { Shade }
import ./pairs { Swatch }
import ./register { Color, Name, Register, Remark }
import ./state { State }

export query swatches(user: User, db: State) -> List<Swatch> {
  saved = db.register_for(user).colors.all().to_list()
  saved
    .map(((id, color)) => Swatch { id, name: color.name, shade: color.shade })
    .sorted_by(swatch => unicode.name_key(swatch.name))
}

export mutation add(edit db: State, edit tx: Tx, shade: Shade, name: Name, usage: Remark) -> Text {
  edit register = db.register_to(:design, tx.role)
  id = tx.new_id()
  check_name_is_free(register, name, id)
  register.colors.insert(id, Color { name, usage, shade })
  id
}

fn check_name_is_free(register: Register, name: Str, color_id: Str) {
  (holder_id, holder) = register.colors.find(it => it.name, unicode.name_key(name)) else return
  if holder_id != color_id {
    fail calls.invalid("There's already a color called {holder.name}.", field: "name")
  }
}
