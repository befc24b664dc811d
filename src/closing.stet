// Closing a proposal, which happens once.
part of proposing

import ./register { Clearance, Closing, Color, Outcome }
import ./rules

// An author who is no longer a designer may still do this.
export mutation withdraw(edit db: State, edit tx: Tx, id: Text) {
  edit register = db.register_to(:review, tx)
  if not state.may_withdraw(tx.user_id, proposals.find(register, id)) {
    fail calls.forbidden("Only its author can withdraw a proposal.")
  }

  close(edit register, edit tx, id, :withdrawn)
}

export mutation decline(edit db: State, edit tx: Tx, id: Text, note: Remark) {
  edit register = db.register_to(:keep, tx)
  close(edit register, edit tx, id, :declined, note)
}

fn find_open(register: Register, id: Str) -> Proposal {
  proposal = proposals.find(register, id)
  if proposal.closing is some(closing) {
    fail calls.invalid("This proposal has already been {closing.outcome.name}.")
  }

  proposal
}

fn close(
  edit register: Register,
  edit tx: Tx,
  id: Str,
  outcome: Outcome,
  note: Remark = "",
  clearances: [Clearance] = [],
) {
  proposal = find_open(register, id)
  colors = copies_of(register, proposal.shades)
  closing = Closing { outcome, by_id: tx.user_id, at: tx.now, note, colors, clearances }
  register.proposals.put(id, Proposal { ..proposal, closing })
  history.record_proposal(edit register, edit tx, outcome.name, proposal.shades)
}

fn copies_of(register: Register, shades: NewShades) -> Map<Text, Color> {
  claim rules.are_true_copies(register, shades, result)

  var copies = Map<Text, Color>()
  for at, id in shades.keys() {
    invariant copies.size == at
    invariant every i in 0..shades.size {
      copies.get(shades.keys()[i])
        == if i < at { register.colors.row(shades.keys()[i]) } else { none }
    }

    invariant every i in 0..at { copies.has(shades.keys()[i]) }

    copies[id] = register.color_in_use(id)
  }

  copies
}
