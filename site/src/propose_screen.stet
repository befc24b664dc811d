// Where a designer tries shades, and sees what they would need before proposing them.
import router
import ../../share/shades { hex }
import ../../src/account { Me }
import ../../src/charts
import ../../src/pairs { Swatch }
import ../../src/palette
import ../../src/proposals
import ../../src/proposing
import ./layout { Field, Shell }
import ./trial_address
import ./trial_fields { ColorAdder, TrialFields }
import ./trial_preview { Preview }
import ./trials { Trial }

// These four differ in the colors that they start with. Each has to await its own queries, since
// only a view with an address can.
view TryFromPalette(edit picks: Text? = none) at "/propose" in Shell {
  live swatches = await Server.palette.swatches()
  live me = await Server.account.me()

  <Trying picks={edit @picks} start={[]} back="/" palette={@swatches} me={@me}/>
}

view TryFromColor(id: Text, edit picks: Text? = none) at "/colors/{id}/propose" in Shell {
  live color = await Server.palette.one(id)
  live swatches = await Server.palette.swatches()
  live me = await Server.account.me()
  live start = [Trial { color: @color.swatch }]

  <Trying picks={edit @picks} start={@start} back="/colors/{id}" palette={@swatches} me={@me}/>
}

view TryFromChart(id: Text, edit picks: Text? = none) at "/charts/{id}/propose" in Shell {
  live chart = await Server.charts.one(id)
  live swatches = await Server.palette.swatches()
  live me = await Server.account.me()
  live start = @chart.card.series.map(color => Trial { color })

  <Trying picks={edit @picks} start={@start} back="/charts/{id}" palette={@swatches} me={@me}/>
}

view TryFromProposal(id: Text, edit picks: Text? = none) at "/proposals/{id}/propose" in Shell {
  live proposal = await Server.proposals.one(id)
  live swatches = await Server.palette.swatches()
  live me = await Server.account.me()
  live start =
    @proposal.card.plan.changes.map(it => Trial { color: it.color, typed: hex(it.shade) })

  <Trying picks={edit @picks} start={@start} back="/proposals/{id}" palette={@swatches} me={@me}/>
}

// `picks` is none until something is changed, added or dropped. Cancel leads to `back`.
view Trying(edit picks: Text?, start: [Trial], back: Href, palette: [Swatch], me: Me) {
  // This is a var so that it doesn't follow a later edit of the chart that it came from.
  var first_picks = trial_address.of(start)
  live written = @picks else @first_picks
  live tried = trial_address.trials_in(@written, palette)
  live title = if @tried is [only] { "Try a shade for {only.color.name}" } else { "Try new shades" }

  task forget_unchanged {
    restart on @tried

    for trial in copy @tried {
      if trial.has_entry_to_forget() { enter(trial.color.id, none) }
    }
  }

  fn enter(color_id: Str, typed: Text?) {
    @picks = trial_address.with_entry(@written, color_id, typed)
  }

  <title>"{@title} · Distinct"</title>
  <header>
    <hgroup>
      <h1>{@title}</h1>
      <p>
        "Earlier judgments of the same shades still count. Nothing is saved until you propose it."
      </p>
    </hgroup>
  </header>
  <div class="with-aside aside-first">
    <aside class="card stack">
      // This is outside the form, so that Enter in it never proposes.
      <ColorAdder
        untried={palette.filter(color => not @tried.any(it => it.color.id == color.id))}
        on.add={enter(value, none)}
      />
      // allow(unchecked-edit): This only adds a proposal, and leaves out the unchanged colors.
      <form
        on.submit={
          changes = trials.to_propose(@tried)
          id = await Server.proposing.propose(changes, form)
          router.push("/proposals/{id}")
        }
      >
        for i, trial in @tried key trial.color.id {
          <TrialFields
            trial={trial}
            field={trials.field_name(i, @tried.size)}
            all={@tried}
            on.enter={enter(trial.color.id, value)}
            on.drop={@picks = trial_address.without(@written, trial.color.id)}
          />
        }
        if me.may_design {
          <Field label="Why (optional)" name="reason" autocomplete="off"/>
          <footer>
            <button type="button" on.click={router.push(back)}>"Cancel"</button>
            <button class="primary">"Propose it"</button>
          </footer>
        } else {
          <p class="muted">"Only a designer can propose it."</p>
        }
      </form>
    </aside>
    <div class="stack"><Preview listed={trials.to_preview(@tried)}/></div>
  </div>
}
