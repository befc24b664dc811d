// Who did what to the register, and when.
import server/backend { Tx, User }
import ../share/shades { Shade }
import ./account
import ./register { Event, Recoloring, Register }
import ./state { State }

pub data Entry {
  key id: Text,
  actor: Text,
  deed: Text,
  shades: List<Shade>,
  recolorings: List<Recoloring>,
  at: Moment,
}

// `next` is what to pass as `before` for the following page, if there is one.
pub data HistoryPage { entries: List<Entry>, next: Text? }

const page_size = 50

export query list(user: User, db: State, before: Text?) -> HistoryPage {
  newest_first = db.register_for(user).history.all().reversed()
  page = newest_first.page(before else "", page_size, (id, event) => {
    Event { actor_id, deed, shades, recolorings, at } = event
    Entry { id, actor: account.name_of(db.names, actor_id), deed, shades, recolorings, at }
  })

  HistoryPage { entries: page.items, next: page.next }
}

pub fn record(
  edit register: Register,
  edit tx: Tx,
  deed: Str,
  shades: [Shade],
  recolorings: [Recoloring] = [],
) {
  register.history.insert(tx.new_id(), Event {
    actor_id: tx.user_id,
    deed,
    shades,
    recolorings,
    at: tx.now,
  })
}
