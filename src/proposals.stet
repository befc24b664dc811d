// Reading proposals. proposing.stet and its parts make and close them.
import calls
import unicode
import server/backend { User }
import ../share/shades { Shade }
import ../share/wording { Wording }
import ./account
import ./clearing
import ./grounds { Ground, grounds_of }
import ./objections
import ./pairs { Pair, Swatch, Tally }
import ./register { JudgmentKey, NamedShade, Outcome, Proposal, Register }
import ./state { Names, State }
import ./surroundings { Surroundings }

// `color` is as it stands now, or as it stood when the proposal closed.
pub data ShadeChange { color: Swatch, shade: Shade }

// What a proposal asks for.
pub data Plan { id: Text, changes: List<ShadeChange> }

pub data Ending { outcome: Outcome, by: Text, at: Moment, note: Text }

// One that's `nothing_left` is still open, but all of its colors have their shades already.
pub type Status = open(Tally) | nothing_left | closed(Ending)

pub data ProposalCard { plan: Plan, author: Text, at: Moment, reason: Text, status: Status }

pub data ClearedPair { first: NamedShade, second: NamedShade, reviewers: List<Text> }

pub data ProposalPage {
  card: ProposalCard,

  // These are for an open proposal. `nearby` has the other open ones for its colors or their
  // neighbors, and `objections` has those that `cautions` warns of.
  surroundings: Surroundings? = none,
  nearby: List<ProposalCard> = [],
  cautions: List<Text> = [],
  grounds: List<Ground> = [],
  objections: List<JudgmentKey> = [],
  may_withdraw: Bool = false,

  // This is for one that was adopted.
  clearances: List<ClearedPair> = [],
}

// The newest come first.
export query list(user: User, db: State) -> List<ProposalCard> {
  register = db.register_for(user)
  saved = register.proposals.all().reversed().to_list()
  saved.map(((id, proposal)) => card_of(db.names, register, id, proposal))
}

export query for_color(user: User, db: State, color_id: Text) -> List<ProposalCard> {
  register = db.register_for(user)
  saved = register.proposals.all_with_key(it => it.color, color_id).reversed().to_list()
  saved.map(((id, proposal)) => card_of(db.names, register, id, proposal))
}

export query one(user: User, db: State, id: Text) -> ProposalPage {
  register = db.register_for(user)
  proposal = find(register, id)
  card = card_of(db.names, register, id, proposal)
  if proposal.closing is some(closing) {
    clearances = closing.clearances.map(it => ClearedPair {
      first: it.first,
      second: it.second,
      reviewers: it.reviewer_ids.map(reviewer_id => account.name_of(db.names, reviewer_id)),
    })

    return ProposalPage { card, clearances }
  }

  around = surroundings.around(db, user, proposal.shades, proposal.author_id)
  color_ids = Set.of(proposal.shades.keys() + around.pairs.map(pair => pair.second.id))
  objected = objections.near(register, proposal)
  ProposalPage {
    card,
    surroundings: around,
    nearby: others_open_for(db.names, register, color_ids.keys(), id),
    cautions: objections.warnings(db.names, register, proposal, objected)
      + cautions_about(around.pairs, wording.of(proposal.shades.values())),
    grounds: grounds_of(register, proposal),
    objections: objected,
    may_withdraw: state.may_withdraw(user.id, proposal),
  }
}

// Each comes once, however many of these colors it has, and the newest come first.
fn others_open_for(
  names: Names,
  register: Register,
  color_ids: [Text],
  own_id: Str,
) -> List<ProposalCard> {
  ids = Set.of(color_ids.flat_map(id => register.proposals.all_with_key(it => it.color, id).keys()))
  ids.keys().sorted().reversed().filter_map(id => {
    other = try register.proposals.get(id)
    if id != own_id and other.is_open() { card_of(names, register, id, other) } else { none }
  })
}

// Where the evidence is thin. These pairs are still cleared, and the keeper decides.
fn cautions_about(listed: [Pair], words: Wording) -> List<Text> {
  cleared = listed.filter(pair => pair.standing is :cleared | :needs_second)
  unseen = cleared.filter(pair => pair.opinions.all(it => it.vision is none | some(:typical)))
  if unseen.is_empty() { return [] }
  names = unseen
    .map(pair => (pair.first.name, pair.second.name))
    .sorted_by(((a, b)) => (unicode.name_key(a), unicode.name_key(b)))
  ["Nobody who has said they're colorblind {words.say(:judged, names)}."]
}

pub fn find(register: Register, id: Str) -> Proposal {
  register.proposals.get(id) else fail calls.not_found("There's no such proposal.")
}

pub fn plan_of(register: Register, id: Str, proposal: Proposal) -> Plan {
  claim result.id == id
  claim every color_id, _ in proposal.shades { result.changes.any(it => it.color.id == color_id) }
  claim every change in result.changes {
    proposal.shades.get(change.color.id) == change.shade
      and (not proposal.is_open()
        or register.colors.row(change.color.id)?.shade == change.color.shade)
  }

  changes = proposal.shades.map((color_id, shade) => {
    ShadeChange { color: color_in(register, proposal, color_id), shade }
  })

  Plan { id, changes }
}

fn color_in(register: Register, proposal: Proposal, color_id: Str) -> Swatch {
  closing = proposal.closing else return pairs.swatch_of(register, color_id)
  color = closing.colors.get(color_id) else panic("a closing has each of its proposal's colors")
  Swatch.of(color_id, color)
}

fn card_of(names: Names, register: Register, id: Str, proposal: Proposal) -> ProposalCard {
  status: Status = match proposal.closing {
    some(closing) => :closed(Ending {
      outcome: closing.outcome,
      by: account.name_of(names, closing.by_id),
      at: closing.at,
      note: closing.note,
    })
    none => progress_of(register, proposal)
  }

  ProposalCard {
    plan: plan_of(register, id, proposal),
    author: account.name_of(names, proposal.author_id),
    at: proposal.at,
    reason: proposal.reason,
    status,
  }
}

fn progress_of(register: Register, proposal: Proposal) -> Status {
  require proposal.shades.all((id, _) => register.colors.has(id))

  // So a proposal is shown as ready exactly when it can be adopted.
  claim (result is :open(tally) and tally.needs_second + tally.unjudged + tally.clashing == 0)
    == clearing.is_ready(register, proposal)

  if not clearing.changes_anything(register, proposal.shades) { return :nothing_left }
  at_stake = pairs.at_stake(register, proposal.shades)
  proof clearing.either_way_round(register, proposal.author_id)
  proof clearing.goes_by_pairs(register, proposal.shades, proposal.author_id)
  :open(pairs.tally_of(register, at_stake, proposal.author_id))
}
