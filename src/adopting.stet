// Adopting a proposal, which is the only way that a color's shade changes.
part of proposing

import calls { Seen }
import ../share/wording
import ./clearing
import ./grounds { Ground, grounds_of, still_hold }
import ./objections
import ./pairs
import ./proposals { Plan }
import ./register { JudgmentKey, NamedShade }
import ./roles { Role }

// The neighbors and the judgments are read in this transaction, whatever the keeper's screen said.
// `grounds` are the judgments that it did show, which their decision rests on, and `warned_of`
// are the objections to nearby pairs that it showed.
export mutation adopt(
  edit db: State,
  edit tx: Tx,
  seen: Seen<Plan>,
  grounds: List<Ground>,
  warned_of: List<JudgmentKey>,
) {
  spec shown = seen.value
  spec before = (old db).saved()

  // The keeper gets just the changes that they were shown, and no other color is touched.
  claim if succeeds {
    every change in shown.changes {
      before.colors.row(change.color.id)?.shade == change.color.shade
        and db.saved().colors.row(change.color.id)?.shade == change.shade
    }
  }

  claim if succeeds {
    every id: Text {
      shown.changes.any(it => it.color.id == id)
        or db.saved().colors.row(id) == before.colors.row(id)
    }
  }

  // No chart is left with one of these colors beside its twin, beside a shade that anyone can't
  // tell it from, or beside one that only its proposer has vouched for.
  claim if succeeds and before.proposals.row(shown.id) is some(adopted) {
    every id, shade in adopted.shades {
      every other_id: Text {
        if clearing.share_a_chart(db.saved(), id, other_id)
            and db.saved().colors.row(other_id) is some(other) {
          other.shade != shade
            and (every who: Text {
              clearing.verdict_of(db.saved(), shade, other.shade, who) != :alike
            })
            and any who: Text {
              who != adopted.author_id
                and clearing.verdict_of(db.saved(), shade, other.shade, who) == :distinct
            }
        }
      }
    }
  }

  // The proofs of `State.rules` rest on these three.
  claim if succeeds {
    identical(db.saved().judgments, before.judgments)
      and identical(db.saved().charts, before.charts)
      and db.saved().proposals.differs_only_at(before.proposals, shown.id)
  }

  claim if succeeds {
    db.saved().proposals.row(shown.id) is some(closed)
      and clearing.is_seconded(before, closed.shades, closed.author_id)
      and clearing.is_seconded(db.saved(), closed.shades, closed.author_id)
      and every _, shade in closed.shades { rules.adds_entry(before, db.saved(), shade) }
  }

  claim if succeeds {
    every id: Text {
      identical(before.colors.row(id), db.saved().colors.row(id))
        or (before.colors.row(id) is some(was)
          and db.saved().colors.row(id) is some(color)
          and rules.adds_entry(before, db.saved(), was.shade)
          and rules.adds_entry(before, db.saved(), color.shade))
    }
  }

  // Nobody whose word they were relying on has taken it back.
  claim if succeeds {
    every ground in grounds {
      every id in ground.reviewer_ids {
        db.saved().colors.row(ground.color_id) is some(color)
          and clearing.verdict_of(before, color.shade, ground.neighbor, id) == :distinct
      }
    }
  }

  // They were warned of every objection to a nearby pair.
  claim if succeeds and before.proposals.row(shown.id) is some(adopted) {
    every key: JudgmentKey {
      if objections.is_due(before, adopted, key) { warned_of.has(key) }
    }
  }

  // If it's ready and their screen is up to date, they're never refused.
  claim if tx.role >= Role.keeper.rank()
      and before.proposals.row(shown.id) is some(open)
      and (open.is_open() and shown == proposals.plan_of(before, shown.id, open))
      and grounds == grounds_of(before, open)
      and warned_of == objections.near(before, open)
      and clearing.is_ready(before, open) {
    succeeds
  }

  edit register = db.register_to(:keep, tx)
  id = seen.value.id
  proposal = find_open(register, id)
  seen.check_unchanged(proposals.plan_of(register, id, proposal))
  if not clearing.is_ready(register, proposal) { fail calls.invalid(why_not(register, proposal)) }

  if not still_hold(grounds, grounds_of(register, proposal)) {
    fail calls.invalid("Its pairs or their judgments have just changed. Look at them again.")
  }

  prove every ground in grounds {
    every reviewer_id in ground.reviewer_ids {
      proposal.shades.get(ground.color_id) is some(shade)
        and before.colors.row(ground.color_id) is not none
        and clearing.verdict_of(before, shade, ground.neighbor, reviewer_id) == :distinct
    }
  }

  known = Set.of(warned_of)
  if not objections.near(register, proposal).all(key => known.has(key)) {
    fail calls.invalid("It has a new warning about a similar pair. Look at it again.")
  }

  close(edit register, edit tx, id, :adopted, clearances: clearances_of(register, proposal))
  recolor(edit register, proposal.shades, id)
  proof clearing.stays_cleared(before, register, proposal)
}

fn why_not(register: Register, proposal: Proposal) -> Text {
  if not clearing.changes_anything(register, proposal.shades) {
    return "Nothing is left to change, so it can only be declined or withdrawn."
  }

  var uncleared = List<(Text, Text)>(), unseconded = List<(Text, Text)>()
  for (a, b) in pairs.at_stake(register, proposal.shades) {
    match clearing.standing_for(register, a.shade, b.shade, proposal.author_id) {
      :same_shade | :too_alike | :unjudged => uncleared.push((a.name, b.name))
      :needs_second => unseconded.push((a.name, b.name))
      :cleared => {}
    }
  }

  words = wording.of(proposal.shades.values())
  var needs = List<Text>()
  if not uncleared.is_empty() { needs.push(words.say(:uncleared, uncleared)) }
  if not unseconded.is_empty() { needs.push(words.say(:unseconded, unseconded)) }
  "As things stand now, {words.subject()} {needs.join(", and ")}."
}

fn recolor(edit register: Register, shades: NewShades, proposal_id: Str) {
  claim identical(register, Register { ..old register, colors: register.colors })
  claim every id: Text {
    register.colors.row(id) == recolored(old register, shades, proposal_id, id)
  }

  for color_id, shade in shades {
    invariant every id: Text {
      register.colors.row(id)
        == if _rest.has(id) {
          (old register).colors.row(id)
        } else {
          recolored(old register, shades, proposal_id, id)
        }
    }

    color = register.color_in_use(color_id)
    register.colors.put(color_id, Color { ..color, shade, proposal_id })
  }
}

spec fn recolored(register: Register, shades: NewShades, proposal_id: Str, id: Str) -> Color? {
  color = try register.colors.row(id)
  shade = shades.get(id) else return color
  Color { ..color, shade, proposal_id }
}

fn clearances_of(register: Register, proposal: Proposal) -> List<Clearance> {
  claim if clearing.all_fit(register, proposal.shades) {
    rules.are_true_clearances(register, proposal.shades, result)
  }

  ids = clearing.pair_ids(register, proposal.shades)
  ids.map(pair => clearance_of(register, proposal.shades, pair))
}

fn clearance_of(register: Register, shades: NewShades, ids: (Text, Text)) -> Clearance {
  claim if clearing.all_fit(register, shades)
      and shades.has(ids.0)
      and clearing.share_a_chart(register, ids.0, ids.1) {
    rules.is_true_of(register, shades, ids, result)
  }

  (a, b) =
    (pairs.swatch_after(register, shades, ids.0), pairs.swatch_after(register, shades, ids.1))
  Clearance {
    first: NamedShade { name: a.name, shade: a.shade },
    second: NamedShade { name: b.name, shade: b.shade },
    reviewer_ids: clearing.reviewers_of(register, a.shade, b.shade),
  }
}
