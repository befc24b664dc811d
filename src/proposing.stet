// Trying shades and proposing them. Closing and adopting are parts of this module, and not modules
// of their own, since pages call them at /_calls/proposing.
part adopting
part closing

import calls
import server/backend { Tx, User }
import ../share/shades { Shade, hex }
import ./history
import ./palette
import ./register { NewShades, Proposal, Register, Remark, max_new_shades }
import ./state { State }
import ./surroundings { Surroundings }

pub data NewShade { color_id: Text, shade: Shade }

// What some shades would need if the caller proposed them. Unchanged colors are left out, but one
// that's tried by itself gets its pairs as they stand.
export query preview(user: User, db: State, tried: List<NewShade>) -> Surroundings {
  register = db.register_for(user)
  changed = tried.filter(it => palette.find(register, it.color_id).shade != it.shade)
  if tried.size == 1 and changed.is_empty() {
    return surroundings.around(db, user, by_color(register, tried), proposer_id: none)
  }

  surroundings.around(db, user, by_color(register, changed), user.id)
}

fn by_color(register: Register, listed: [NewShade]) -> NewShades {
  if listed.size > max_new_shades {
    fail calls.invalid(
      "A proposal can change up to {max_new_shades} colors, and this has {listed.size}."
    )
  }

  var shades = NewShades()
  for NewShade { color_id, shade } in listed {
    color = palette.find(register, color_id)
    if shades.has(color_id) { fail calls.invalid("{color.name} is listed more than once.") }
    shades[color_id] = shade
  }

  shades
}

export mutation propose(
  edit db: State,
  edit tx: Tx,
  listed: List<NewShade>,
  reason: Remark,
) -> Text {
  edit register = db.register_to(:design, tx)
  first = listed.first() else fail calls.invalid("Give at least one color a new shade.")
  shades = by_color(register, listed)
  for NewShade { color_id, shade } in listed {
    color = palette.find(register, color_id)
    if shade == color.shade {
      fail calls.invalid("{color.name} is already {hex(shade)}.", field: "shade")
    }
  }

  earlier = register.proposals.all_with_key(it => it.color, first.color_id).values()
  if earlier.any(other => other.is_open() and other.shades == shades) {
    if shades.size > 1 {
      fail calls.invalid("An open proposal already has exactly these shades.")
    }

    name = palette.find(register, first.color_id).name
    fail calls.invalid("{hex(first.shade)} has already been proposed for {name}.", field: "shade")
  }

  id = tx.new_id()
  register.proposals.insert(id, Proposal { shades, reason, author_id: tx.user_id, at: tx.now })
  history.record_proposal(edit register, edit tx, "proposed", shades)
  id
}
