// What people say about a pair of shades.
import calls { Seen }
import server/backend { Tx, User }
import ../share/shades { Shade, hex }
import ../share/vision { Vision }
import ./account
import ./clearing { Standing }
import ./history
import ./pairs
import ./register { Judgment, JudgmentKey, Register, Remark, Verdict, judgment_key }
import ./roles { Role }
import ./state { State }

// A pair, and what the caller has said of it so far. The page passes it back, so that a late
// request can't undo something that they've said since. `revision` shows a verdict that has changed
// and changed back.
pub data Ballot {
  first: Shade,
  second: Shade,
  verdict: Verdict? = none,
  note: Text = "",
  revision: Int,
}

pub data Opinion {
  key reviewer_id: Text,
  reviewer: Text,
  vision: Vision?,
  verdict: Verdict,
  note: Text,
  at: Moment,
}

pub data PairRecord {
  ballot: Ballot,
  standing: Standing,
  opinions: List<Opinion>,
  places: List<Text>,
}

export query record(user: User, db: State, first: Text, second: Text) -> PairRecord {
  register = db.register_for(user)
  (some(a), some(b)) = (shades.parse(first), shades.parse(second))
    else fail calls.not_found("That isn't a pair of shades.")
  PairRecord {
    ballot: ballot_of(register, user.id, a, b),
    standing: clearing.standing(register, a, b),
    opinions: opinions_of(db, register, a, b),
    places: places_of(register, a, b),
  }
}

// Where two shades appear together today.
fn places_of(register: Register, a: Shade, b: Shade) -> List<Text> {
  pairs.meetings(register)
    .filter(it => [(a, b), (b, a)].has((it.first.shade, it.second.shade)))
    .map(it => "{it.first.name} and {it.second.name}, in {it.chart_names.join(", ")}")
}

// Objections come first, and otherwise the oldest does.
pub fn opinions_of(db: State, register: Register, a: Shade, b: Shade) -> List<Opinion> {
  judgments = clearing.judgments_of(register, a, b)
  judgments.sorted_by(it => (it.verdict == :distinct, it.at)).map(judgment => Opinion {
    reviewer_id: judgment.reviewer_id,
    reviewer: account.name_of(db.names, judgment.reviewer_id),
    vision: db.vision_of(judgment.reviewer_id, seen_by: none)?.kind,
    verdict: judgment.verdict,
    note: judgment.note,
    at: judgment.at,
  })
}

fn ballot_of(register: Register, reviewer_id: Str, first: Shade, second: Shade) -> Ballot {
  saved = register.judgments.get(judgment_key(first, second, reviewer_id))
  revision = register.revision_of(first, second, reviewer_id)
  Ballot { first, second, verdict: saved?.verdict, note: saved?.note else "", revision }
}

export mutation judge(
  edit db: State,
  edit tx: Tx,
  seen: Seen<Ballot>,
  verdict: Verdict,
  note: Remark,
) -> Ballot {
  spec shown = seen.value
  spec key = judgment_key(shown.first, shown.second, (old tx).user_id)

  // The answer is saved for the pair that was shown, and for no other.
  claim if succeeds {
    clearing.verdict_of(db.saved(), shown.first, shown.second, tx.user_id) == verdict
      and db.saved().judgments.differs_only_at(old db.saved().judgments, key)
  }

  // A teammate whose screen is up to date is never refused.
  claim succeeds
    == (tx.role >= Role.reviewer.rank()
      and shown.first != shown.second
      and shown == ballot_of((old db).saved(), tx.user_id, shown.first, shown.second))

  edit register = db.register_to(:review, tx)
  Ballot { first, second, .. } = seen.value
  if first == second { fail calls.invalid("Those are the very same shade.") }
  seen.check_unchanged(ballot_of(register, tx.user_id, first, second), judged_elsewhere)
  judgment = Judgment { reviewer_id: tx.user_id, verdict, note, at: tx.now }
  register.judgments.put(judgment_key(first, second, tx.user_id), judgment)
  if seen.value.verdict != verdict {
    could = if verdict is :distinct { "could" } else { "couldn't" }
    deed = "{could} tell {hex(first)} from {hex(second)}"
    history.record(edit register, edit tx, deed, [first, second])
  }

  ballot_of(register, tx.user_id, first, second)
}

export mutation take_back(edit db: State, edit tx: Tx, seen: Seen<Ballot>) {
  spec shown = seen.value
  spec key = judgment_key(shown.first, shown.second, (old tx).user_id)
  claim if succeeds {
    clearing.verdict_of(db.saved(), shown.first, shown.second, tx.user_id) is none
      and db.saved().judgments.differs_only_at(old db.saved().judgments, key)
  }

  claim succeeds
    == (tx.role >= Role.reviewer.rank()
      and shown == ballot_of((old db).saved(), tx.user_id, shown.first, shown.second))

  edit register = db.register_to(:review, tx)
  Ballot { first, second, .. } = seen.value
  seen.check_unchanged(ballot_of(register, tx.user_id, first, second), judged_elsewhere)
  if seen.value.verdict is none { return }
  register.judgments.remove(judgment_key(first, second, tx.user_id))
  deed = "took back their judgment of {hex(first)} and {hex(second)}"
  history.record(edit register, edit tx, deed, [first, second])
}

// The queue's Undo, which can't tell if they've given another answer since, as in another window.
export mutation undo(edit db: State, edit tx: Tx, seen: Seen<Ballot>) {
  spec shown = seen.value
  spec before = (old db).saved()
  spec key = judgment_key(shown.first, shown.second, (old tx).user_id)
  spec is_latest = if before.judgments.row(key) is some(undone) {
    every other: JudgmentKey {
      if other.2 == key.2 and before.judgments.row(other) is some(given) { given.at <= undone.at }
    }
  }

  // It takes back their latest answer, and never any other.
  claim if succeeds {
    clearing.verdict_of(db.saved(), shown.first, shown.second, tx.user_id) is none
      and db.saved().judgments.differs_only_at(before.judgments, key)
  }

  claim succeeds
    == (tx.role >= Role.reviewer.rank()
      and shown == ballot_of(before, tx.user_id, shown.first, shown.second)
      and is_latest)

  register = db.register_to(:review, tx)
  if has_answered_since(register, tx.user_id, seen.value.first, seen.value.second) {
    fail calls.invalid("That's no longer your latest answer, so it wasn't taken back.")
  }

  take_back(edit db, edit tx, seen)
}

// Whether they've saved an answer or a note for another pair since they last did for this one.
fn has_answered_since(register: Register, reviewer_id: Text, a: Shade, b: Shade) -> Bool {
  own = register.judgments.get(judgment_key(a, b, reviewer_id)) else return false
  register.judgments.all().to_list().any(((key, other)) => {
    (_, _, author_id) = key
    author_id == reviewer_id and other.at > own.at
  })
}

const judged_elsewhere = "Your judgment of this pair has changed in another window. Look again."
