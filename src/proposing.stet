// Proposing a shade, and closing a proposal.
import calls { Seen }
import server/backend { Tx, User }
import ../share/shades { Shade, hex }
import ./clearing
import ./history
import ./objections
import ./pairs { Swatch }
import ./palette
import ./proposals { Ground, ShadeChange }
import ./register {
  Clearance, Closing, Color, JudgmentKey, NewShades, Outcome, Proposal, Register, Remark,
  max_new_shades,
}
import ./roles { Role }
import ./rules
import ./state { State }
import ./surroundings { Surroundings }

pub data NewShade { color_id: Text, shade: Shade }

// What some shades would need if the caller proposed them. Unchanged colors are left out, but one
// that's tried by itself gets its pairs as they stand.
export query preview(user: User, db: State, tried: List<NewShade>) -> Surroundings {
  register = db.register_for(user)
  changed = tried.filter(it => palette.find(register, it.color_id).shade != it.shade)
  if tried.size == 1 and changed.is_empty() {
    return surroundings.around(db, user, by_color(register, tried), proposer_id: none)
  }

  surroundings.around(db, user, by_color(register, changed), user.id)
}

fn by_color(register: Register, listed: [NewShade]) -> NewShades {
  if listed.size > max_new_shades {
    fail calls.invalid(
      "A proposal can change up to {max_new_shades} colors, and this has {listed.size}."
    )
  }

  var shades = NewShades()
  for NewShade { color_id, shade } in listed {
    color = palette.find(register, color_id)
    if shades.has(color_id) { fail calls.invalid("{color.name} is listed more than once.") }
    shades[color_id] = shade
  }

  shades
}

export mutation propose(
  edit db: State,
  edit tx: Tx,
  color_id: Text,
  shade: Shade,
  reason: Remark,
) -> Text {
  edit register = db.register_to(:design, tx)
  color = palette.find(register, color_id)
  if shade == color.shade {
    fail calls.invalid("{color.name} is already {hex(shade)}.", field: "shade")
  }

  earlier = register.proposals.all_with_key(it => it.color, color_id).values()
  if earlier.any(other => other.is_open() and other.shade == shade) {
    fail calls.invalid("{hex(shade)} has already been proposed for {color.name}.", field: "shade")
  }

  id = tx.new_id()
  register.proposals.insert(id, Proposal {
    color_id,
    shade,
    reason,
    author_id: tx.user_id,
    at: tx.now,
  })

  deed = "proposed {hex(shade)} for {color.name}"
  history.record(edit register, edit tx, deed, [color.shade, shade])
  id
}

// An author who is no longer a designer may still do this.
export mutation withdraw(edit db: State, edit tx: Tx, id: Text) {
  edit register = db.register_to(:review, tx)
  if not state.may_withdraw(tx.user_id, proposals.find(register, id)) {
    fail calls.forbidden("Only its author can withdraw a proposal.")
  }

  close(edit register, edit tx, id, :withdrawn)
}

export mutation decline(edit db: State, edit tx: Tx, id: Text, note: Remark) {
  edit register = db.register_to(:keep, tx)
  close(edit register, edit tx, id, :declined, note)
}

// The neighbors and the judgments are read in this transaction, whatever the keeper's screen said.
// `grounds` are the judgments that it did show, which their decision rests on, and `warned_of`
// are the objections to nearby pairs that it showed.
export mutation adopt(
  edit db: State,
  edit tx: Tx,
  seen: Seen<ShadeChange>,
  grounds: List<Ground>,
  warned_of: List<JudgmentKey>,
) {
  spec shown = seen.value
  spec before = (old db).saved()

  // The keeper gets just the change that they were shown.
  claim if succeeds {
    before.colors.row(shown.color.id)?.shade == shown.color.shade
      and db.saved().colors.row(shown.color.id)?.shade == shown.shade
      and db.saved().colors.differs_only_at(before.colors, shown.color.id)
  }

  // Nobody whose word they were relying on has taken it back.
  claim if succeeds {
    every ground in grounds {
      clearing.verdict_of(before, shown.shade, ground.neighbor, ground.reviewer_id) == :distinct
    }
  }

  // They were warned of every objection to a nearby pair.
  claim if succeeds and before.proposals.row(shown.id) is some(adopted) {
    every key: JudgmentKey {
      if objections.is_due(before, adopted, key) { warned_of.has(key) }
    }
  }

  // If it's ready and their screen is up to date, they're never refused.
  claim if tx.role >= Role.keeper.rank()
      and before.proposals.row(shown.id) is some(open)
      and (open.is_open() and shown == proposals.change_of(before, shown.id, open))
      and grounds == proposals.grounds_of(before, open)
      and warned_of == objections.near(before, open)
      and clearing.is_ready(before, open) {
    succeeds
  }

  edit register = db.register_to(:keep, tx)
  id = seen.value.id
  proposal = find_open(register, id)
  seen.check_unchanged(proposals.change_of(register, id, proposal))
  Proposal { color_id, shade, .. } = proposal
  if not clearing.is_ready(register, proposal) { fail calls.invalid(why_not(register, proposal)) }

  if not still_hold(grounds, proposals.grounds_of(register, proposal)) {
    fail calls.invalid("Its pairs or their judgments have just changed. Look at them again.")
  }

  known = Set.of(warned_of)
  if not objections.near(register, proposal).all(key => known.has(key)) {
    fail calls.invalid("It has a new warning about a similar pair. Look at it again.")
  }

  color = palette.find(register, color_id)
  close(edit register, edit tx, id, :adopted, clearances: clearances_of(register, proposal))
  register.colors.put(color_id, Color { ..color, shade, proposal_id: id })
}

// More judgments may have come since, but none has gone, and there's no new shade beside it.
fn still_hold(shown: [Ground], current: [Ground]) -> Bool {
  shown.all(ground => current.has(ground))
    and current.all(ground => shown.any(it => it.neighbor == ground.neighbor))
}

fn why_not(register: Register, proposal: Proposal) -> Text {
  var uncleared = List<Text>(), unseconded = List<Text>()
  for id in clearing.neighbors_of(register, proposal.color_id) {
    Swatch { name, shade, .. } = pairs.swatch_of(register, id)
    match clearing.standing_for(register, proposal.shade, shade, proposal.author_id) {
      :same_shade | :too_alike | :unjudged => uncleared.push(name)
      :needs_second => unseconded.push(name)
      :cleared => {}
    }
  }

  var needs = List<Text>()
  if not uncleared.is_empty() { needs.push("isn't cleared against {uncleared.join(", ")}") }
  if not unseconded.is_empty() {
    needs.push("needs a second person for {unseconded.join(", ")}")
  }

  "As things stand now, {hex(proposal.shade)} {needs.join(", and ")}."
}

fn clearances_of(register: Register, proposal: Proposal) -> List<Clearance> {
  claim if clearing.fits(register, proposal.color_id, proposal.shade) {
    rules.are_true_clearances(register, proposal, result)
  }

  ids = clearing.neighbors_of(register, proposal.color_id)
  ids.map(id => clearance_of(register, proposal.shade, id))
}

fn clearance_of(register: Register, new_shade: Shade, neighbor_id: Str) -> Clearance {
  claim if clearing.is_cleared_against(register, new_shade, neighbor_id) {
    rules.is_true_of(register, new_shade, neighbor_id, result)
  }

  Swatch { name, shade, .. } = pairs.swatch_of(register, neighbor_id)
  Clearance { name, shade, reviewer_ids: clearing.reviewers_of(register, new_shade, shade) }
}

fn find_open(register: Register, id: Str) -> Proposal {
  proposal = proposals.find(register, id)
  if proposal.closing is some(closing) {
    fail calls.invalid("This proposal has already been {closing.outcome.name}.")
  }

  proposal
}

fn close(
  edit register: Register,
  edit tx: Tx,
  id: Str,
  outcome: Outcome,
  note: Remark = "",
  clearances: [Clearance] = [],
) {
  proposal = find_open(register, id)
  color = palette.find(register, proposal.color_id)
  closing = Closing { outcome, by_id: tx.user_id, at: tx.now, note, color, clearances }
  register.proposals.put(id, Proposal { ..proposal, closing })
  deed = "{outcome.name} {hex(proposal.shade)} for {color.name}"
  history.record(edit register, edit tx, deed, [color.shade, proposal.shade])
}
