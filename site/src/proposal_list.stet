// The list of proposals.
import widgets/relative_time { RelativeTime }
import ../../share/shades { hex }
import ../../src/proposals { ProposalCard, Status }
import ../../src/register { Outcome }
import ./layout { Empty, Shell }
import ./recolorings { ChangePatch, RecoloringList, recolorings_of, title_of }
import ./standings { StandingBadge, TallyBadges, left_to_settle }

view ProposalsScreen() at "/proposals" in Shell {
  live cards = await Server.proposals.list()
  live open = @cards.filter(card => card.status is not :closed(_))
  live closed = @cards.filter(card => card.status is :closed(_))

  <title>"Proposals · Distinct"</title>
  <header>
    <hgroup>
      <h1>"Proposals"</h1>
      <p>
        "A keeper can adopt a new shade once it's cleared against every color beside it, by someone other than its proposer."
      </p>
    </hgroup>
  </header>
  if @open.is_empty() {
    <Empty title="No open proposals">
      "A designer starts one from a color, a chart or the "<a href="/">"palette"</a>"."
    </Empty>
  } else {
    <ProposalList cards={@open}/>
  }
  if not @closed.is_empty() {
    <h2>"Closed"</h2>
    <ProposalList cards={@closed}/>
  }
}

pub view ProposalList(cards: [ProposalCard]) {
  <ul class="link-list proposal-list">
    for card in cards key card.plan.id {
      changes = card.plan.changes
      <li class.several={changes.size > 1}>
        if changes is [only] {
          <ChangePatch before={only.color.shade} after={only.shade}/>
        }
        <div>
          <a href="/proposals/{card.plan.id}">
            if changes is [only] {
              "{hex(only.shade)} for {only.color.name}"
            } else {
              {title_of(changes)}
            }
          </a>
          <small class="muted">"{card.author} · "<RelativeTime at={card.at} is_past={true}/></small>
        </div>
        <StatusBadge status={card.status}/>
        if changes.size > 1 { <RecoloringList listed={recolorings_of(changes)}/> }
      </li>
    }
  </ul>
}

pub view StatusBadge(status: Status) {
  match status {
    :open(tally) if left_to_settle(tally) == 0 => <StandingBadge
      standing={:cleared}
      label="Ready to adopt"
    />
    :open(tally) => <TallyBadges tally={tally}/>
    :nothing_left => <span class="badge">"Nothing left to change"</span>
    :closed(ending) => <span class="badge">{outcome_label(ending.outcome)}</span>
  }
}

pub table outcome_label(outcome: Outcome) -> Str {
  :adopted   => "Adopted"
  :declined  => "Declined"
  :withdrawn => "Withdrawn"
}
