// Where a designer tries shades, and sees what they would need before proposing them.
import router
import ../../share/shades { hex }
import ../../src/account
import ../../src/charts
import ../../src/pairs { Swatch }
import ../../src/palette
import ../../src/proposals
import ../../src/proposing
import ./layout { Field, Shell }
import ./trial_fields { ColorAdder, TrialFields }
import ./trial_preview { Preview }
import ./trials { Trial }

// A color's id, and what's been entered for it.
data Pick { color_id: Text, typed: Text? = none }

// The picks are kept in the address, so that they're still there after a look at a pair or a chart.
fn write_picks(picks: [Pick]) -> Text {
  picks
    .map(it => it.color_id + (it.typed.map(text => "={text.replace(";", "")}") else ""))
    .join(";")
}

fn read_picks(text: Str) -> List<Pick> {
  var picks = List<Pick>()
  for entry in text.split(';') {
    (color_id, typed) = entry.cut('=')
    if color_id != "" and not picks.any(it => it.color_id == color_id) {
      picks.push(Pick { color_id, typed })
    }
  }

  picks
}

view TryFromPalette(edit picks: Text? = none) at "/propose" in Shell {
  live swatches = await Server.palette.swatches()
  live me = await Server.account.me()

  <Trying
    written={edit @picks}
    start={[]}
    palette={@swatches}
    may_design={@me.may_design}
    on.cancel={router.push("/")}
  />
}

view TryFromColor(id: Text, edit picks: Text? = none) at "/colors/{id}/propose" in Shell {
  live color = await Server.palette.one(id)
  live swatches = await Server.palette.swatches()
  live me = await Server.account.me()

  <Trying
    written={edit @picks}
    start={[Pick { color_id: @color.swatch.id }]}
    palette={@swatches}
    may_design={@me.may_design}
    on.cancel={router.push("/colors/{id}")}
  />
}

view TryFromChart(id: Text, edit picks: Text? = none) at "/charts/{id}/propose" in Shell {
  live chart = await Server.charts.one(id)
  live swatches = await Server.palette.swatches()
  live me = await Server.account.me()
  live start = @chart.card.series.map(color => Pick { color_id: color.id })

  <Trying
    written={edit @picks}
    start={@start}
    palette={@swatches}
    may_design={@me.may_design}
    on.cancel={router.push("/charts/{id}")}
  />
}

view TryFromProposal(id: Text, edit picks: Text? = none) at "/proposals/{id}/propose" in Shell {
  live proposal = await Server.proposals.one(id)
  live swatches = await Server.palette.swatches()
  live me = await Server.account.me()
  live start =
    @proposal.card.plan.changes.map(it => Pick { color_id: it.color.id, typed: hex(it.shade) })

  <Trying
    written={edit @picks}
    start={@start}
    palette={@swatches}
    may_design={@me.may_design}
    on.cancel={router.push("/proposals/{id}")}
  />
}

// `written` is none until something is changed, added or dropped.
view Trying(edit written: Text?, start: [Pick], palette: [Swatch], may_design: Bool, on.cancel) {
  var first: List<Pick> = start
  live picks = @written.map(it => read_picks(it)) else @first

  // A color that has been removed is left out.
  live tried = @picks.filter_map(pick => {
    Trial { color: try palette.first_where(it => it.id == pick.color_id), typed: pick.typed }
  })

  live title = if @tried is [only] { "Try a shade for {only.color.name}" } else { "Try new shades" }

  task forget_unchanged {
    restart on @tried

    for trial in copy @tried {
      if trial.has_entry_to_forget() { enter(trial.color.id, none) }
    }
  }

  fn enter(color_id: Str, text: Text?) {
    @written = write_picks(@picks.map(it => if it.color_id == color_id {
      Pick { color_id, typed: text }
    } else {
      it
    }))
  }

  <title>"{@title} · Distinct"</title>
  <header>
    <hgroup>
      <h1>{@title}</h1>
      <p>
        "Earlier judgments of the same shades still count. Nothing is saved until you propose it."
      </p>
    </hgroup>
  </header>
  <div class="with-aside aside-first">
    <aside class="card stack">
      // This is outside the form, so that Enter in it never proposes.
      <ColorAdder
        untried={palette.filter(color => not @picks.any(it => it.color_id == color.id))}
        on.add={@written = write_picks(@picks + [Pick { color_id: value }])}
      />
      // allow(unchecked-edit): This only adds a proposal, and leaves out the unchanged colors.
      <form
        on.submit={
          changes = trials.to_propose(@tried)
          id = await Server.proposing.propose(changes, form)
          router.push("/proposals/{id}")
        }
      >
        for i, trial in @tried key trial.color.id {
          <TrialFields
            trial={trial}
            field={trials.field_name(i, @tried.size)}
            all={@tried}
            on.enter={enter(trial.color.id, value)}
            on.drop={@written = write_picks(@picks.filter(it => it.color_id != trial.color.id))}
          />
        }
        if may_design {
          <Field label="Why (optional)" name="reason" autocomplete="off"/>
          <footer>
            <button type="button" on.click={on.cancel()}>"Cancel"</button>
            <button class="primary">"Propose it"</button>
          </footer>
        } else {
          <p class="muted">"Only a designer can propose it."</p>
        }
      </form>
    </aside>
    <div class="stack"><Preview listed={trials.to_preview(@tried)}/></div>
  </div>
}
