// The first screen, which has every color, and says how its pairs stand.
import icons { Icon }
import widgets/tabs
import ../../share/shades
import ../../src/account
import ../../src/overview { ColorCard }
import ../../src/pairs { Tally }
import ./color_forms { NewColorDialog }
import ./export_dialog { ExportDialog }
import ./import_dialog { ImportDialog }
import ./layout { Empty, Shell }
import ./pairs_table { PairsTable }
import ./people_screen { NewcomersNotice }
import ./standings { TallyBadges }
import ./swatches { Patch }

table Tab | label: Str {
  colors  | "Colors"
  pairs   | "Pairs"
}

view PaletteScreen(edit show: Tab = :colors) at "/" in Shell {
  live summary = await Server.overview.summary()
  live me = await Server.account.me()
  var is_adding = false
  var is_exporting = false
  var is_importing = false

  <title>"Palette · Distinct"</title>
  <header>
    <hgroup>
      <h1>"Palette"</h1>
      <p>"The named colors in your team's dashboards."</p>
    </hgroup>
    if not @summary.colors.is_empty() {
      <button class="ghost" on.click={@is_exporting = true}>
        <Icon name={icons.code}/>"Export"
      </button>
    }
    if @me.may_design {
      <button class="ghost" on.click={@is_importing = true}>
        <Icon name={icons.clipboard_paste}/>"Import"
      </button>
    }
    if @me.may_design and not @summary.colors.is_empty() {
      <a class="button" href="/propose">"Try new shades"</a>
    }
    if @me.may_design {
      <button class="primary" on.click={@is_adding = true}>
        <Icon name={icons.plus}/>"Add a color"
      </button>
    }
  </header>
  if @me.may_keep { <NewcomersNotice/> }
  if @summary.colors.is_empty() {
    <Empty title="No colors yet">
      "Designers enter the colors first, and then the charts that use them."
    </Empty>
  } else {
    <Totals tally={@summary.tally}/>
    <tabs.Tabs
      id="palette"
      aria-label="Views"
      items={Tab.all}
      selected={@show}
      on.select={@show = value}
    >
      view label(tab) { {tab.label} }
    </tabs.Tabs>
    <tabs.Panel id="palette">
      match @show {
        :colors => <ul class="color-grid">
          for card in @summary.colors key card.swatch.id { <ColorTile card={card}/> }
        </ul>
        :pairs => <PairsTable/>
      }
    </tabs.Panel>
  }
  if @is_adding { <NewColorDialog on.close={@is_adding = false}/> }
  if @is_importing { <ImportDialog on.close={@is_importing = false}/> }
  if @is_exporting {
    <ExportDialog
      palette={@summary.colors.map(card => card.swatch)}
      on.close={@is_exporting = false}
    />
  }
}

view Totals(tally: Tally) {
  <dl class="stats">
    <div><dt>"Pairs in use"</dt><dd>{tally.cleared + tally.unjudged + tally.clashing}</dd></div>
    <div><dt>"Cleared"</dt><dd>{tally.cleared}</dd></div>
    <div><dt>"Need judgment"</dt><dd>{tally.unjudged}</dd></div>
    <div><dt>"Too alike"</dt><dd>{tally.clashing}</dd></div>
  </dl>
}

view ColorTile(card: ColorCard) {
  color = card.swatch

  <li class="color-card tile">
    <Patch shade={color.shade}/>
    <div>
      <h2><a href="/colors/{color.id}">{color.name}</a></h2>
      <p class="muted">
        <code>{shades.hex(color.shade)}</code>
        " · "
        <small>{card.chart_count.with_noun("chart", "charts")}</small>
      </p>
      <TallyBadges tally={card.tally}/>
    </div>
  </li>
}
