// What each rule in `State.rules` means. These compare the register before a change and after it.
import ../share/naming
import ./clearing
import ./names
import ./register { Clearance, Color, NamedShade, NewShades, Proposal, Register }
import ./roles { Role }

pub fn judges_as_self(before: Register, after: Register, user_id: Str, rank: Int) -> Bool {
  after.judgments.all_changes(before.judgments, (key, _, judgment) => {
    key.2 == user_id
      and (judgment is none or judgment?.reviewer_id == user_id)
      and rank >= Role.reviewer.rank()
  })
}

// Clearing looks a pair up with its lower shade first, and would miss a judgment filed otherwise.
pub fn files_judgments_in_order(before: Register, after: Register) -> Bool {
  after.judgments.all_changes(before.judgments, (key, _, row) => {
    judgment = row else return true
    (lower, higher, reviewer_id) = key
    0 <= lower < higher <= 0xFFFFFF and judgment.reviewer_id == reviewer_id
  })
}

pub fn designs_as_designer(before: Register, after: Register, rank: Int) -> Bool {
  is_designer = rank >= Role.designer.rank()
  after.colors.all_changes(before.colors, (_, _, _) => is_designer)
    and after.charts.all_changes(before.charts, (_, _, _) => is_designer)
}

// Dashboards go by names, so passing one to another color would repaint them.
pub fn only_keepers_pass_names(before: Register, after: Register, rank: Int) -> Bool {
  after.colors.all_changes(before.colors, (id, was, row) => {
    color = row else return true
    was?.name == color.name or rank >= Role.keeper.rank() or no_other_has_had(after, id, color.name)
  })
}

fn no_other_has_had(register: Register, color_id: Str, name: Str) -> Bool {
  claim result == every id: Text {
    if id != color_id and register.colors.row(id) is some(other) {
      not naming.reads_as(name, other.name) and not names.has_given_up(register, id, name)
    }
  }

  names.holders_of(register, name).all(id => id == color_id)
    and names.former_holders_of(register, name).all(id => id == color_id)
}

pub fn remembers_names(before: Register, after: Register) -> Bool {
  after.colors.all_changes(before.colors, (id, old_row, new_row) => {
    (some(was), some(color)) = (old_row, new_row) else return true
    color.name == was.name or after.former_names.all().under(id).values().has(was.name)
  })
    and after.former_names.all_changes(
      before.former_names,
      (key, was, _) => was is none or not after.colors.has(key.0),
    )
}

// This looks at the neighbors after the change, so two shades can't be adopted past each other.
pub fn new_shades_fit(before: Register, after: Register) -> Bool {
  after.colors.all_changes(before.colors, (id, old_row, new_row) => {
    (some(was), some(color)) = (old_row, new_row) else return true
    color.shade == was.shade or clearing.fits(after, id, color.shade)
  })
}

pub fn new_shades_are_adopted(before: Register, after: Register) -> Bool {
  after.colors.all_changes(before.colors, (id, old_row, new_row) => {
    (some(was), some(color)) = (old_row, new_row) else return true
    if color.shade == was.shade { return true }
    proposal_id = color.proposal_id else return false
    proposal = before.proposals.get(proposal_id) else return false
    proposal.is_open()
      and proposal.shades.get(id) == color.shade
      and after.proposals.get(proposal_id)?.closing?.outcome == :adopted
  })
}

// A proposal starts open, in its author's name. All that can happen to it after that is to close.
pub fn closes_proposals_once(before: Register, after: Register, user_id: Str, rank: Int) -> Bool {
  after.proposals.all_changes(before.proposals, (_, old_row, new_row) => match (old_row, new_row) {
    (none, some(made)) =>
      made.is_open() and made.author_id == user_id and rank >= Role.designer.rank()
    (some(was), some(closed)) =>
      was == Proposal { ..closed, closing: none } and may_close(closed, user_id, rank)
    (_, none) => false
  })
}

fn may_close(proposal: Proposal, user_id: Str, rank: Int) -> Bool {
  closing = proposal.closing else return false
  closing.by_id == user_id and match closing.outcome {
    :withdrawn => proposal.author_id == user_id
    :adopted | :declined => rank >= Role.keeper.rank()
  }
}

// The rules above start from a color whose shade changed. These start from a proposal that closed.
// It has to be cleared beforehand too, so that a change can't clear its own way.
pub fn adoptions_take_effect(before: Register, after: Register) -> Bool {
  after.proposals.all_changes(before.proposals, (id, _, row) => {
    proposal = row else return true
    if proposal.closing?.outcome != :adopted { return true }
    are_taken = proposal.shades.all((color_id, shade) => {
      after.colors.get(color_id) is some(color) and color.shade == shade and color.proposal_id == id
    })

    are_taken
      and clearing.all_fit(before, proposal.shades)
      and clearing.all_fit(after, proposal.shades)
  })
}

pub fn adoptions_are_seconded(before: Register, after: Register) -> Bool {
  after.proposals.all_changes(before.proposals, (_, _, row) => {
    proposal = row else return true
    proposal.closing?.outcome != :adopted
      or (clearing.is_seconded(before, proposal.shades, proposal.author_id)
        and clearing.is_seconded(after, proposal.shades, proposal.author_id))
  })
}

pub fn adoptions_change_something(before: Register, after: Register) -> Bool {
  after.proposals.all_changes(before.proposals, (_, _, row) => {
    proposal = row else return true
    proposal.closing?.outcome != :adopted or clearing.changes_anything(before, proposal.shades)
  })
}

// A closing describes the register as it was just before.
pub fn closings_are_true(before: Register, after: Register, now: Moment) -> Bool {
  after.proposals.all_changes(before.proposals, (_, _, row) => {
    proposal = row else return true
    closing = proposal.closing else return true
    closing.at == now
      and are_true_copies(before, proposal.shades, closing.colors)
      and if closing.outcome == :adopted {
        are_true_clearances(before, proposal.shades, closing.clearances)
      } else {
        closing.clearances.is_empty()
      }
  })
}

pub fn are_true_copies(register: Register, shades: NewShades, copies: Map<Text, Color>) -> Bool {
  copies.size == shades.size
    and shades.all((id, _) => copies.get(id) is some(color) and register.colors.get(id) == color)
}

// No pair is left out, and none is made up.
pub fn are_true_clearances(register: Register, shades: NewShades, clearances: [Clearance]) -> Bool {
  ids = clearing.pair_ids(register, shades)
  clearances.size == ids.size
    and every i in 0..ids.size { is_true_of(register, shades, ids[i], clearances[i]) }
}

// It has this pair's names and shades, and just the people who can tell those apart.
pub fn is_true_of(
  register: Register,
  shades: NewShades,
  ids: (Text, Text),
  clearance: Clearance,
) -> Bool {
  Clearance { first, second, reviewer_ids } = clearance
  (lower, higher) = (min(first.shade, second.shade), max(first.shade, second.shade))
  (describes(register, shades, ids.0, first) and describes(register, shades, ids.1, second))
    and reviewer_ids.all(id => register.judgments.get((lower, higher, id))?.verdict == :distinct)
    and register.judgments.keys_in(:under((lower, higher))).all(key => reviewer_ids.has(key.2))
}

fn describes(register: Register, shades: NewShades, color_id: Str, recorded: NamedShade) -> Bool {
  color = register.colors.get(color_id) else return false
  recorded.name == color.name and recorded.shade == (shades.get(color_id) else color.shade)
}

pub fn keeps_history(before: Register, after: Register) -> Bool {
  after.history.all_old_rows(before.history, _ => false)
}

pub fn signs_history(
  before: Register,
  after: Register,
  user_id: Str,
  rank: Int,
  now: Moment,
) -> Bool {
  after.history.all_changes(before.history, (_, _, row) => {
    event = row else return true
    event.actor_id == user_id and event.at == now and rank >= Role.reviewer.rank()
  })
}

// A change's entry shows its shades, unless it's to a chart. A judgment's note needs no entry.
pub fn records_changes(before: Register, after: Register) -> Bool {
  after.judgments.all_changes(before.judgments, (key, was, judgment) => {
    was?.verdict == judgment?.verdict
      or (has_entry(before, after, key.0) and has_entry(before, after, key.1))
  })
    and after.colors.all_changes(before.colors, (_, was, color) => {
      [was, color].all(row => row.map(it => has_entry(before, after, it.shade)) else true)
    })
    and after.proposals.all_changes(before.proposals, (_, _, row) => {
      proposal = row else return true
      proposal.shades.all((_, shade) => has_entry(before, after, shade))
    })
    and after.charts.all_changes(
      before.charts,
      (_, _, _) => after.history.size() > before.history.size(),
    )
}

// Whether this change added an entry that shows the shade.
fn has_entry(before: Register, after: Register, shade: Int) -> Bool {
  claim if after.history.has_same_origin(before.history) and adds_entry(before, after, shade) {
    result
  }

  not after.history.all_changes(before.history, (_, _, row) => {
    event = row else return true
    not event.shades.any(it => it == shade)
      and not event.recolorings.any(it => it.before == shade or it.after == shade)
  })
}

pub spec fn adds_entry(before: Register, after: Register, shade: Int) -> Bool {
  any id: Text {
    before.history.row(id) is none
      and after.history.row(id) is some(event)
      and (event.shades.any(it => it == shade)
        or event.recolorings.any(it => it.before == shade or it.after == shade))
  }
}

pub fn names_real_colors(before: Register, after: Register) -> Bool {
  after.charts.all_new_values(
    before.charts,
    chart => chart.color_ids,
    ids => ids.all(id => after.colors.has(id)),
  )
    and after.proposals.all_changes(before.proposals, (_, _, row) => {
      proposal = row else return true
      not proposal.is_open() or proposal.shades.all((id, _) => after.colors.has(id))
    })
}

pub fn keeps_used_colors(before: Register, after: Register) -> Bool {
  after.colors.all_changes(
    before.colors,
    (id, _, color) => color is not none or not after.uses_color(id),
  )
}
