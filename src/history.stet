// Who did what to the register, and when.
import server/backend { Tx, User }
import ../share/shades { Shade, hex }
import ./account
import ./register { Event, NewShades, Recoloring, Register }
import ./state { State }

pub data Entry {
  key id: Text,
  actor: Text,
  deed: Text,
  shades: List<Shade>,
  recolorings: List<Recoloring>,
  at: Moment,
}

// `next` is what to pass as `before` for the following page, if there is one.
pub data HistoryPage { entries: List<Entry>, next: Text? }

const page_size = 50

export query list(user: User, db: State, before: Text?) -> HistoryPage {
  newest_first = db.register_for(user).history.all().reversed()
  page = newest_first.page(before else "", page_size, (id, event) => {
    Event { actor_id, deed, shades, recolorings, at } = event
    Entry { id, actor: account.name_of(db.names, actor_id), deed, shades, recolorings, at }
  })

  HistoryPage { entries: page.items, next: page.next }
}

pub fn record(
  edit register: Register,
  edit tx: Tx,
  deed: Str,
  shades: [Shade],
  recolorings: [Recoloring] = [],
) {
  register.history.insert(tx.new_id(), Event {
    actor_id: tx.user_id,
    deed,
    shades,
    recolorings,
    at: tx.now,
  })
}

// The entry for making or closing a proposal. It shows each color as it is at the time.
pub fn record_proposal(edit register: Register, edit tx: Tx, verb: Str, shades: NewShades) {
  recolorings = recolorings_of(register, shades)
  if recolorings is [Recoloring { name, before, after }] {
    record(edit register, edit tx, "{verb} {hex(after)} for {name}", [before, after])
  } else {
    deed = "{verb} new shades for {shades.size} colors"
    record(edit register, edit tx, deed, [], recolorings: recolorings)
  }
}

fn recolorings_of(register: Register, shades: NewShades) -> List<Recoloring> {
  claim every id, shade in shades {
    result.any(it => register.colors.row(id)?.shade == it.before and it.after == shade)
  }

  shades.map((color_id, after) => {
    color = register.color_in_use(color_id)
    Recoloring { name: color.name, before: color.shade, after }
  })
}
