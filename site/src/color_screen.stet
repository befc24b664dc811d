// One color, with its neighbors, its charts and the shades proposed for it.
import calls
import icons { Icon }
import router
import widgets/dialog
import ../../share/shades { hex }
import ../../src/account
import ../../src/palette { ColorPage }
import ../../src/proposals
import ./chart_cards { ChartGrid }
import ./color_forms { EditColorDialog }
import ./layout { Empty, Shell }
import ./pair_list { PairList }
import ./proposal_list { ProposalList }
import ./standings { TallyBadges }
import ./swatches { Patch }

view ColorScreen(id: Text) at "/colors/{id}" in Shell {
  live color = await Server.palette.one(id)
  live proposed = await Server.proposals.for_color(id)
  live me = await Server.account.me()
  live around = @color.surroundings

  <title>"{@color.swatch.name} · Distinct"</title>
  <header class="color-header">
    <Patch shade={@color.swatch.shade}/>
    <hgroup>
      <h1>{@color.swatch.name}</h1>
      <p><code>{hex(@color.swatch.shade)}</code>" {@color.label.usage}"</p>
    </hgroup>
    if @me.may_design { <ColorButtons color={@color}/> }
  </header>
  if @around.charts.is_empty() {
    <Empty title="Not in any chart yet">
      "Once it's in one, its neighbors will be listed here."
    </Empty>
  } else {
    <div class="row"><h2>"Neighbors"</h2><TallyBadges tally={@around.tally}/></div>
    <PairList pairs={@around.pairs}/>
    <h2>"Charts"</h2>
    <ChartGrid cards={@around.charts}/>
  }
  if not @proposed.is_empty() {
    <h2>"Proposals"</h2>
    <ProposalList cards={@proposed}/>
  }
}

view ColorButtons(color: ColorPage) {
  live decision = calls.deciding_on(color.swatch)
  var is_editing = false

  action remove() {
    skip if running

    if await dialog.confirm(
      "Remove {color.swatch.name}?",
      accept: "Remove it",
      is_destructive: true,
    ) {
      await Server.palette.remove(@decision.seen)
      router.replace("/")
    }
  }

  <div class="row">
    if color.may_remove {
      <button class="ghost" on.click={remove()}>"Remove"</button>
    }
    <button on.click={@is_editing = true}><Icon name={icons.pencil}/>"Edit"</button>
    <a class="button primary" href="/colors/{color.swatch.id}/propose">"Propose a shade"</a>
  </div>
  if @is_editing {
    <EditColorDialog id={color.swatch.id} label={color.label} on.close={@is_editing = false}/>
  }
}
