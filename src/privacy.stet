// Proves that replies don't depend on what their caller may not see. Nothing calls this code: each
// proof asks the same of two states that differ only in a secret, and compares the outcomes.
part of state

import ./account
import ./charts
import ./history
import ./judging
import ./overview
import ./pairs { Swatch }
import ./palette
import ./proposals
import ./proposing { NewShade }
import ./review
import ./visions

// Every query that's given the State, with its arguments. Add a case for each new one.
pub type Query =
  | me
  | own_vision
  | chart_list
  | chart(id: Text)
  | history(before: Text?)
  | pair(first: Text, second: Text)
  | summary
  | pair_rows
  | swatches
  | color(id: Text)
  | proposal_list
  | proposals_for(color_id: Text)
  | proposal(id: Text)
  | preview(tried: List<NewShade>)
  | queue
  | queue_size
  | own_judgments

// ## Someone who hasn't been let in

pub fn a_newcomer_learns_nothing(
  db: State,
  other: Register,
  user: User,
  query: Query,
) -> ProofOnly<Bool> fails nothing {
  claim result

  if user.role >= Role.reviewer.rank() { return proof_only(true) }
  replies_agree(db, with_register(db, other), user, query)
}

// The register is private to State, so every export has to get it by one of these two calls. That
// covers the mutations, and a query that's missing from the list above.
pub fn a_newcomer_cannot_read_it(db: State, other: Register, user: User) -> ProofOnly<Bool>
    fails nothing {
  claim result

  if user.role >= Role.reviewer.rank() { return proof_only(true) }
  agree(db, with_register(db, other), it => copy it.register_for(user))
}

pub fn a_newcomer_cannot_open_it(db: State, other: Register, tx: Tx, work: Work) -> ProofOnly<Bool>
    fails nothing {
  claim result

  if tx.role >= Role.reviewer.rank() { return proof_only(true) }
  agree(db, with_register(db, other), it => {
    var draft = copy it
    copy draft.register_to(work, tx)
  })
}

fn with_register(db: State, register: Register) -> State {
  var changed = copy db
  changed.register = copy register
  changed
}

// ## Color vision

// Whatever someone has said of their color vision, if they don't share it now or are disabled,
// everyone else gets the replies that they would if it had never been said.
pub fn an_unshared_vision_changes_no_reply(
  db: State,
  person_id: Text,
  profile: VisionProfile,
  user: User,
  query: Query,
) -> ProofOnly<Bool> fails nothing {
  claim result

  if user.id == person_id or (profile.is_shared and not db.disabled.has(person_id)) {
    return proof_only(true)
  }

  (told, untold) = (with_vision(db, person_id, profile), with_vision(db, person_id, none))
  prove look_alike(told, untold)
  replies_agree(told, untold, user, query)
}

fn with_vision(db: State, person_id: Str, profile: VisionProfile?) -> State {
  var changed = copy db
  match profile {
    some(told) => changed.visions.put(person_id, Private(person_id, told))
    none => changed.visions.remove(person_id)
  }

  changed
}

// ## Comparing two states' replies

fn replies_agree(a: State, b: State, user: User, query: Query) -> ProofOnly<Bool> {
  match query {
    :me => agree(a, b, db => account.me(user, db))
    :own_vision => agree(a, b, db => visions.mine(user, db))
    :chart_list => agree(a, b, db => charts.list(user, db))
    :chart(id) => charts_agree(a, b, user, id)
    :history(before) => agree(a, b, db => history.list(user, db, before))
    :pair(first, second) => records_agree(a, b, user, first, second)
    :summary => agree(a, b, db => overview.summary(user, db))
    :pair_rows => agree(a, b, db => overview.pair_rows(user, db))
    :swatches => agree(a, b, db => palette.swatches(user, db))
    :color(id) => colors_agree(a, b, user, id)
    :proposal_list => agree(a, b, db => proposals.list(user, db))
    :proposals_for(color_id) => agree(a, b, db => proposals.for_color(user, db, color_id))
    :proposal(id) => proposals_agree(a, b, user, id)
    :preview(tried) => previews_agree(a, b, user, tried)
    :queue => agree(a, b, db => review.queue(user, db))
    :queue_size => agree(a, b, db => review.queue_size(user, db))
    :own_judgments => agree(a, b, db => review.my_judgments(user, db))
  }
}

// A refusal can give a secret away too, so it's compared as a reply is.
type Answer<T, E> = replied(T) | refused(E)

fn agree<T: Owned, E>(a: State, b: State, ask: fn(State) -> T fails E) -> ProofOnly<Bool> {
  (first, second) = (answer(a, ask), answer(b, ask))
  proof_only(identical(first, second))
}

fn answer<T: Owned, E>(db: State, ask: fn(State) -> T fails E) -> Answer<T, E> {
  :replied(ask(db) catch refusal { return :refused(refusal) })
}

// ## The queries that say who judged a pair
// These are the only ones that read other people's color vision. Each needs a proof of its own.

fn charts_agree(a: State, b: State, user: User, id: Text) -> ProofOnly<Bool> {
  claim if look_alike(a, b) { result }

  proof same_pairs(a, b)
  agree(a, b, db => charts.one(user, db, id))
}

fn colors_agree(a: State, b: State, user: User, id: Text) -> ProofOnly<Bool> {
  claim if look_alike(a, b) { result }

  proof same_pairs(a, b)
  agree(a, b, db => palette.one(user, db, id))
}

fn proposals_agree(a: State, b: State, user: User, id: Text) -> ProofOnly<Bool> {
  claim if look_alike(a, b) { result }

  proof same_pairs(a, b)
  agree(a, b, db => proposals.one(user, db, id))
}

fn previews_agree(a: State, b: State, user: User, tried: List<NewShade>) -> ProofOnly<Bool> {
  claim if look_alike(a, b) { result }

  proof same_pairs(a, b)
  agree(a, b, db => proposing.preview(user, db, tried))
}

fn records_agree(a: State, b: State, user: User, first: Text, second: Text) -> ProofOnly<Bool> {
  claim if look_alike(a, b) { result }

  proof same_pairs(a, b)
  agree(a, b, db => judging.record(user, db, first, second))
}

// The two states differ only in color vision that isn't shared.
spec fn look_alike(a: State, b: State) -> Bool {
  identical(a.names, b.names) and identical(a.register, b.register) and every id: Text {
    if a.vision_of(id, seen_by: none) returns one and b.vision_of(id, seen_by: none) returns other {
      identical(one, other)
    }
  }
}

proof fn same_pairs(a: State, b: State) {
  claim if look_alike(a, b) {
    every listed: List<(Swatch, Swatch)> {
      every proposer_id: Text? {
        if pairs.pairs_of(a, a.register, listed, proposer_id) returns one
            and pairs.pairs_of(b, a.register, listed, proposer_id) returns other {
          identical(one, other)
        }
      }
    }
  }
}
