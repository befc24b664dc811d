// Adopting a proposal, which is the only way that a color's shade changes.
part of proposing

import calls { Seen }
import ../share/wording
import ./clearing
import ./grounds { Ground, grounds_of, still_hold }
import ./objections
import ./pairs
import ./proposals { Plan }
import ./register { JudgmentKey, NamedShade }
import ./roles { Role }

// The neighbors and the judgments are read in this transaction, whatever the keeper's screen said.
// `grounds` are the judgments that it did show, which their decision rests on, and `warned_of`
// are the objections to nearby pairs that it showed.
export mutation adopt(
  edit db: State,
  edit tx: Tx,
  seen: Seen<Plan>,
  grounds: List<Ground>,
  warned_of: List<JudgmentKey>,
) {
  // What a keeper is promised. Each is spelled out at the end of this file.
  spec shown = seen.value
  spec before = (old db).saved()
  claim if succeeds { makes_the_changes_shown(before, db.saved(), shown) }
  claim if succeeds { touches_no_other_color(before, db.saved(), shown) }
  claim if succeeds { leaves_its_pairs_distinct(before, db.saved(), shown.id) }
  claim if succeeds { nobody_took_back_their_word(before, db.saved(), grounds) }
  claim if succeeds { had_every_warning(before, shown.id, warned_of) }
  claim if tx.role >= Role.keeper.rank() and is_ready_as_shown(before, shown, grounds, warned_of) {
    succeeds
  }

  edit register = db.register_to(:keep, tx)
  id = seen.value.id
  proposal = find_open(register, id)
  seen.check_unchanged(proposals.plan_of(register, id, proposal))
  if not clearing.is_ready(register, proposal) { fail calls.invalid(why_not(register, proposal)) }
  check_grounds(register, proposal, grounds)
  check_warnings(register, proposal, warned_of)
  carry_out(edit register, edit tx, id, proposal)
}

// ## Refusing one

fn why_not(register: Register, proposal: Proposal) -> Text {
  if not clearing.changes_anything(register, proposal.shades) {
    return "Nothing is left to change, so it can only be declined or withdrawn."
  }

  var uncleared = List<(Text, Text)>(), unseconded = List<(Text, Text)>()
  for (a, b) in pairs.at_stake(register, proposal.shades) {
    match clearing.standing_for(register, a.shade, b.shade, proposal.author_id) {
      :same_shade | :too_alike | :unjudged => uncleared.push((a.name, b.name))
      :needs_second => unseconded.push((a.name, b.name))
      :cleared => {}
    }
  }

  words = wording.of(proposal.shades.values())
  var needs = List<Text>()
  if not uncleared.is_empty() { needs.push(words.say(:uncleared, uncleared)) }
  if not unseconded.is_empty() { needs.push(words.say(:unseconded, unseconded)) }
  "As things stand now, {words.subject()} {needs.join(", and ")}."
}

fn check_grounds(register: Register, proposal: Proposal, grounds: [Ground]) {
  claim if succeeds and clearing.all_fit(register, proposal.shades) {
    every ground in grounds {
      every reviewer_id in ground.reviewer_ids {
        proposal.shades.get(ground.color_id) is some(shade)
          and register.colors.row(ground.color_id) is not none
          and clearing.verdict_of(register, shade, ground.neighbor, reviewer_id) == :distinct
      }
    }
  }

  if not still_hold(grounds, grounds_of(register, proposal)) {
    fail calls.invalid("Its pairs or their judgments have just changed. Look at them again.")
  }
}

fn check_warnings(register: Register, proposal: Proposal, warned_of: [JudgmentKey]) {
  known = Set.of(warned_of)
  if not objections.near(register, proposal).all(key => known.has(key)) {
    fail calls.invalid("It has a new warning about a similar pair. Look at it again.")
  }
}

// ## Carrying one out

fn carry_out(edit register: Register, edit tx: Tx, id: Str, proposal: Proposal) {
  proved require identical(register.proposals.row(id), some(proposal))
  proved require clearing.is_ready(register, proposal)

  // These are steps that the proofs of `State.rules` rest on.
  spec before = old register
  claim if succeeds {
    identical(register.judgments, before.judgments)
      and identical(register.charts, before.charts)
      and register.proposals.differs_only_at(before.proposals, id)
  }

  claim if succeeds {
    register.proposals.row(id) is some(closed)
      and clearing.is_seconded(before, closed.shades, closed.author_id)
      and clearing.is_seconded(register, closed.shades, closed.author_id)
      and every _, shade in closed.shades { rules.adds_entry(before, register, shade) }
  }

  claim if succeeds {
    every color_id: Text {
      identical(before.colors.row(color_id), register.colors.row(color_id))
        or (before.colors.row(color_id) is some(was)
          and register.colors.row(color_id) is some(color)
          and rules.adds_entry(before, register, was.shade)
          and rules.adds_entry(before, register, color.shade))
    }
  }

  close(edit register, edit tx, id, :adopted, clearances: clearances_of(register, proposal))
  recolor(edit register, proposal.shades, id)
  proof clearing.stays_cleared(before, register, proposal)
}

fn recolor(edit register: Register, shades: NewShades, proposal_id: Str) {
  claim identical(register, Register { ..old register, colors: register.colors })
  claim every id: Text {
    register.colors.row(id) == recolored(old register, shades, proposal_id, id)
  }

  for color_id, shade in shades {
    invariant every id: Text {
      register.colors.row(id)
        == if _rest.has(id) {
          (old register).colors.row(id)
        } else {
          recolored(old register, shades, proposal_id, id)
        }
    }

    color = register.color_in_use(color_id)
    register.colors.put(color_id, Color { ..color, shade, proposal_id })
  }
}

spec fn recolored(register: Register, shades: NewShades, proposal_id: Str, id: Str) -> Color? {
  color = try register.colors.row(id)
  shade = shades.get(id) else return color
  Color { ..color, shade, proposal_id }
}

fn clearances_of(register: Register, proposal: Proposal) -> List<Clearance> {
  claim if clearing.all_fit(register, proposal.shades) {
    rules.are_true_clearances(register, proposal.shades, result)
  }

  ids = clearing.pair_ids(register, proposal.shades)
  ids.map(pair => clearance_of(register, proposal.shades, pair))
}

fn clearance_of(register: Register, shades: NewShades, ids: (Text, Text)) -> Clearance {
  claim if clearing.all_fit(register, shades)
      and shades.has(ids.0)
      and clearing.share_a_chart(register, ids.0, ids.1) {
    rules.is_true_of(register, shades, ids, result)
  }

  (a, b) =
    (pairs.swatch_after(register, shades, ids.0), pairs.swatch_after(register, shades, ids.1))
  Clearance {
    first: NamedShade { name: a.name, shade: a.shade },
    second: NamedShade { name: b.name, shade: b.shade },
    reviewer_ids: clearing.reviewers_of(register, a.shade, b.shade),
  }
}

// ## What a keeper is promised

spec fn makes_the_changes_shown(before: Register, after: Register, shown: Plan) -> Bool {
  every change in shown.changes {
    before.colors.row(change.color.id)?.shade == change.color.shade
      and after.colors.row(change.color.id)?.shade == change.shade
  }
}

spec fn touches_no_other_color(before: Register, after: Register, shown: Plan) -> Bool {
  every id: Text {
    shown.changes.any(it => it.color.id == id) or after.colors.row(id) == before.colors.row(id)
  }
}

// No chart is left with one of its colors beside its twin, beside a shade that anyone can't tell it
// from, or beside one that only its proposer has vouched for.
spec fn leaves_its_pairs_distinct(before: Register, after: Register, proposal_id: Text) -> Bool {
  if before.proposals.row(proposal_id) is some(adopted) {
    every id, shade in adopted.shades {
      every other_id: Text {
        if clearing.share_a_chart(after, id, other_id)
            and after.colors.row(other_id) is some(other) {
          other.shade != shade
            and (every who: Text {
              clearing.verdict_of(after, shade, other.shade, who) != :alike
            })
            and any who: Text {
              who != adopted.author_id
                and clearing.verdict_of(after, shade, other.shade, who) == :distinct
            }
        }
      }
    }
  }
}

// Everyone whom the keeper was relying on still said so.
spec fn nobody_took_back_their_word(before: Register, after: Register, grounds: [Ground]) -> Bool {
  every ground in grounds {
    every id in ground.reviewer_ids {
      after.colors.row(ground.color_id) is some(color)
        and clearing.verdict_of(before, color.shade, ground.neighbor, id) == :distinct
    }
  }
}

// They were warned of every objection to a nearby pair.
spec fn had_every_warning(before: Register, proposal_id: Text, warned_of: [JudgmentKey]) -> Bool {
  if before.proposals.row(proposal_id) is some(adopted) {
    every key: JudgmentKey {
      if objections.is_due(before, adopted, key) { warned_of.has(key) }
    }
  }
}

// It's ready and their screen is up to date, so they mustn't be refused.
spec fn is_ready_as_shown(
  before: Register,
  shown: Plan,
  grounds: [Ground],
  warned_of: [JudgmentKey],
) -> Bool {
  before.proposals.row(shown.id) is some(open)
    and (open.is_open() and shown == proposals.plan_of(before, shown.id, open))
    and grounds == grounds_of(before, open)
    and warned_of == objections.near(before, open)
    and clearing.is_ready(before, open)
}
