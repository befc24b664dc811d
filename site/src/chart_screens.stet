// The list of charts, and one chart with its pairs.
import calls
import icons { Icon }
import router
import text_search
import widgets/dialog
import ../../share/vision { Vision }
import ../../src/account
import ../../src/charts { ChartCard }
import ../../src/palette
import ./chart_cards { ChartFigure, ChartGrid, LensPicker }
import ./chart_form { EditChartDialog, NewChartDialog }
import ./layout { Empty, Shell }
import ./pair_list { PairList }
import ./standings { TallyBadges }

view ChartsScreen(edit search: Text = "") at "/charts" in Shell {
  live cards = await Server.charts.list()
  live swatches = await Server.palette.swatches()
  live me = await Server.account.me()
  live found = @cards.filter(card => is_match(card, @search))
  var is_adding = false

  <title>"Charts · Distinct"</title>
  <header>
    <hgroup>
      <h1>"Charts"</h1>
      <p>"Every two colors in a chart make a pair to judge. The drawings use made-up numbers."</p>
    </hgroup>
    if @me.may_design {
      <button class="primary" on.click={@is_adding = true}>
        <Icon name={icons.plus}/>"Add a chart"
      </button>
    }
  </header>
  if @cards.is_empty() {
    <Empty title="No charts yet">
      "Designers list each chart here, with the colors that it uses."
    </Empty>
  } else {
    <input
      type="search"
      class="chart-search"
      aria-label="Search"
      placeholder="Search by chart, dashboard or color"
      value={edit @search}
    />
    if @found.is_empty() { <Empty title="No charts match">"Try another word."</Empty> }
    <ChartGrid cards={@found}/>
  }
  if @is_adding {
    <NewChartDialog palette={@swatches} on.close={@is_adding = false}/>
  }
}

fn is_match(card: ChartCard, search: Str) -> Bool {
  text_search.contains(card.details.name, search)
    or text_search.contains(card.details.dashboard, search)
    or card.series.any(color => text_search.contains(color.name, search))
}

view ChartScreen(id: Text) at "/charts/{id}" in Shell {
  live chart = await Server.charts.one(id)
  live swatches = await Server.palette.swatches()
  live me = await Server.account.me()
  live details = @chart.card.details
  live decision = calls.deciding_on(@details)
  var lens = Vision.typical
  var is_editing = false

  action remove() {
    skip if running

    detail =
      "Its colors will no longer be checked against each other, unless they share another chart."
    if await dialog.confirm(
      "Remove {@details.name}?",
      detail,
      accept: "Remove it",
      is_destructive: true,
    ) {
      await Server.charts.remove(id, @decision.seen)
      router.replace("/charts")
    }
  }

  <title>"{@details.name} · Distinct"</title>
  <header>
    <hgroup><h1>{@details.name}</h1><p>"On the dashboard {@details.dashboard}"</p></hgroup>
    if @me.may_design {
      <button class="ghost" on.click={remove()}>"Remove"</button>
      <button on.click={@is_editing = true}><Icon name={icons.pencil}/>"Edit"</button>
      <a class="button primary" href="/charts/{id}/propose">"Try new shades"</a>
    }
  </header>
  <div class="with-aside">
    <div class="stack">
      <div class="row"><h2>"Pairs"</h2><TallyBadges tally={@chart.card.tally}/></div>
      <PairList pairs={@chart.pairs}/>
    </div>
    <aside class="stack">
      <div class="framed"><ChartFigure card={@chart.card} lens={@lens}/></div>
      <LensPicker lens={edit @lens}/>
    </aside>
  </div>
  if @is_editing {
    <EditChartDialog card={@chart.card} palette={@swatches} on.close={@is_editing = false}/>
  }
}
