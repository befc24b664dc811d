// Reading proposals. proposing.stet makes and closes them.
import calls
import server/backend { User }
import ../share/shades { Shade }
import ./account
import ./clearing
import ./pairs { Swatch, Tally }
import ./register { Outcome, Proposal, Register }
import ./state { State }
import ./surroundings { Surroundings }

// What a proposal asks for. `color` is as it stands now, or as it stood when the proposal closed.
pub data ShadeChange { id: Text, color: Swatch, shade: Shade }

pub data Ending { outcome: Outcome, by: Text, at: Moment, note: Text }
pub type Status = open(Tally) | closed(Ending)

pub data ProposalCard {
  change: ShadeChange,
  author: Text,
  at: Moment,
  reason: Text,
  status: Status,
}

// `surroundings` is none once it's closed.
pub data ProposalPage { card: ProposalCard, surroundings: Surroundings?, may_withdraw: Bool }

// The newest come first.
export query list(user: User, db: State) -> List<ProposalCard> {
  saved = db.register_for(user).proposals.all().reversed().to_list()
  saved.map(((id, proposal)) => card_of(db, user, id, proposal))
}

export query for_color(user: User, db: State, color_id: Text) -> List<ProposalCard> {
  saved =
    db.register_for(user).proposals.all_with_key(it => it.color, color_id).reversed().to_list()
  saved.map(((id, proposal)) => card_of(db, user, id, proposal))
}

export query one(user: User, db: State, id: Text) -> ProposalPage {
  proposal = find(db.register_for(user), id)
  card = card_of(db, user, id, proposal)
  proposed = Swatch { ..card.change.color, shade: proposal.shade }
  ProposalPage {
    card,
    surroundings: if proposal.is_open() { surroundings.around(db, user, proposed) } else { none },
    may_withdraw: state.may_withdraw(user.id, proposal),
  }
}

pub fn find(register: Register, id: Str) -> Proposal {
  register.proposals.get(id) else fail calls.not_found("There's no such proposal.")
}

pub fn change_of(register: Register, id: Str, proposal: Proposal) -> ShadeChange {
  color = match proposal.closing {
    some(closing) => Swatch {
      id: proposal.color_id,
      name: closing.color.name,
      shade: closing.color.shade,
    }
    none => pairs.swatch_of(register, proposal.color_id)
  }

  ShadeChange { id, color, shade: proposal.shade }
}

fn card_of(db: State, user: User, id: Str, proposal: Proposal) -> ProposalCard {
  register = db.register_for(user)
  status: Status = match proposal.closing {
    some(closing) => :closed(Ending {
      outcome: closing.outcome,
      by: account.name_of(db, closing.by_id),
      at: closing.at,
      note: closing.note,
    })
    none => :open(
      pairs.tally_against(
        register,
        proposal.shade,
        clearing.neighbors_of(register, proposal.color_id),
      )
    )
  }

  ProposalCard {
    change: change_of(register, id, proposal),
    author: account.name_of(db, proposal.author_id),
    at: proposal.at,
    reason: proposal.reason,
    status,
  }
}
