// One proposal: what it still needs, and the keeper's decision.
import calls
import widgets/dialog
import widgets/relative_time { RelativeTime }
import ../../share/shades { hex }
import ../../share/wording { Wording }
import ../../src/account
import ../../src/pairs { Pair, Tally }
import ../../src/proposals { ClearedPair, Ending, ProposalPage }
import ../../src/proposing
import ./layout { Field, Shell }
import ./pair_list { pair_address }
import ./proposal_list { ProposalList, StatusBadge, outcome_label }
import ./recolorings { RecoloringList, recolorings_of, title_of }
import ./stakes { BeforeAndAfter, Stakes }
import ./standings { left_to_settle }
import ./swatches { PairPatch }

view ProposalScreen(id: Text) at "/proposals/{id}" in Shell {
  live proposal = await Server.proposals.one(id)
  live me = await Server.account.me()
  live card = @proposal.card
  live changes = @card.plan.changes

  <title>"{title_of(@changes)} · Distinct"</title>
  <header>
    <hgroup>
      <h1>{title_of(@changes)}</h1>
      <p>"Proposed by {@card.author} · "<RelativeTime at={@card.at} is_past={true}/></p>
    </hgroup>
    <StatusBadge status={@card.status}/>
  </header>
  if @changes.size > 1 { <RecoloringList listed={recolorings_of(@changes)}/> }
  <div class="with-aside aside-first">
    <aside class="card stack">
      if @changes is [only] {
        <BeforeAndAfter before={only.color.shade} after={only.shade}/>
      }
      if not @card.reason.is_blank() { <p><q>{@card.reason}</q></p> }
      match @card.status {
        :open(tally) => <Decision proposal={@proposal} tally={tally} may_keep={@me.may_keep}/>
        :nothing_left => <Decision proposal={@proposal} tally={none} may_keep={@me.may_keep}/>
        :closed(ending) => <EndingNote ending={ending}/>
      }
      if @me.may_design {
        <a class="button" href="/proposals/{id}/propose">"Try again from this"</a>
      }
    </aside>
    <div class="stack">
      if @proposal.surroundings is some(around) {
        <Stakes around={around}/>
      }
      if not @proposal.clearances.is_empty() { <Clearances proposal={@proposal}/> }
      if not @proposal.nearby.is_empty() {
        <hgroup>
          <h2>"Other open proposals"</h2>
          <p>
            "These are for the same colors or their neighbors. If one is adopted first, this one stays open, and may have new pairs to clear."
          </p>
        </hgroup>
        <ProposalList cards={@proposal.nearby}/>
      }
    </div>
  </div>
}

// `tally` is none if there's nothing left to change.
view Decision(proposal: ProposalPage, tally: Tally?, may_keep: Bool) {
  live id = proposal.card.plan.id
  live decision = calls.deciding_on(proposal.card.plan)
  live changes = proposal.card.plan.changes
  live met = @changes.filter(it => it.color.shade == it.shade).map(it => it.color.name)
  var is_declining = false

  <p class="outlook" role="status">
    {outlook(tally, proposal.surroundings?.pairs else [], wording.of(@changes.map(it => it.shade)))}
  </p>
  if not @met.is_empty() {
    have = if @met.size == 1 { "has its proposed shade" } else { "have their proposed shades" }
    <p>"{@met.join(", ")} already {have}."</p>
  }
  for caution in proposal.cautions { <p class="alert warning">{caution}</p> }
  <div class="row">
    if may_keep {
      <button
        class="primary"
        disabled={tally.map(it => left_to_settle(it) > 0) else true}
        on.click={
          await Server.proposing.adopt(@decision.seen, proposal.grounds, proposal.objections)
        }
      >
        if @changes.size == 1 { "Adopt this shade" } else { "Adopt these shades" }
      </button>
      <button on.click={@is_declining = true}>"Decline"</button>
    }
    if proposal.may_withdraw {
      <button
        on.click={
          if await dialog.confirm("Withdraw this proposal?", accept: "Withdraw it") {
            await Server.proposing.withdraw(@id)
          }
        }
      >
        "Withdraw"
      </button>
    }
  </div>
  if @is_declining {
    <DeclineDialog id={@id} on.close={@is_declining = false}/>
  }
}

fn outlook(progress: Tally?, pairs: [Pair], words: Wording) -> Text {
  tally = progress else return "Nothing left to change. It can only be declined or withdrawn."
  total = tally.cleared + left_to_settle(tally)
  if total == 0 { return "A keeper can adopt it." }
  var text = "{tally.cleared + tally.needs_second} of {total.with_noun("pair", "pairs")} cleared."
  if tally.clashing > 0 {
    text.add(" It can't be adopted while a pair is too alike.")
  } else if tally.unjudged > 0 {
    text.add(" It's waiting for reviewers.")
  }

  names =
    pairs.filter(it => it.standing is :needs_second).map(it => (it.first.name, it.second.name))
  if not names.is_empty() { text.add(" It {words.say(:unseconded, names)}.") }
  if left_to_settle(tally) == 0 { text.add(" A keeper can adopt it.") }
  text
}

view DeclineDialog(id: Text, on.close) {
  <dialog.Dialog aria-label="Decline this proposal" on.close={on.close()}>
    <h2>"Decline this proposal"</h2>
    <form on.submit={await Server.proposing.decline(id, form)}>
      <Field label="Why (optional)" name="note" autocomplete="off"/>
      <footer>
        <button type="button" on.click={on.close()}>"Cancel"</button>
        <button class="primary">"Decline it"</button>
      </footer>
    </form>
  </dialog.Dialog>
}

view EndingNote(ending: Ending) {
  <p class="outlook" role="status">
    "{outcome_label(ending.outcome)} by {ending.by} · "<RelativeTime at={ending.at} is_past={true}/>
  </p>
  if not ending.note.is_blank() { <p><q>{ending.note}</q></p> }
}

view Clearances(proposal: ProposalPage) {
  is_single = proposal.card.plan.changes.size == 1

  <h2>"Its {if is_single { "neighbors" } else { "pairs" }} when it was adopted"</h2>
  <ul class="link-list clearances">
    for i, pair in proposal.clearances key i {
      ClearedPair { first, second, reviewers } = pair
      <li>
        <PairPatch first={first.shade} second={second.shade}/>
        <div>
          <a href={pair_address(first.shade, second.shade)}>
            if not is_single { "{first.name}, {hex(first.shade)} and " }
            "{second.name}, {hex(second.shade)}"
          </a>
          <small class="muted">"Cleared by {reviewers.join(", ")}"</small>
        </div>
      </li>
    }
  </ul>
}
