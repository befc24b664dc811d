// The dialogs in which a designer lists a chart's colors.
import editing { Draft }
import router
import text_search
import widgets/combobox
import widgets/dialog
import ../../src/charts { ChartCard, Details }
import ../../src/pairs { Swatch }
import ../../src/register { ChartKind, ColorIds }
import ./layout { Field }
import ./swatches { Patch }

pub view NewChartDialog(palette: [Swatch], on.close) {
  var draft = Draft<Details>.blank()

  <dialog.Dialog aria-label="New chart" on.close={on.close()}>
    <h2>"New chart"</h2>
    <form
      edits={edit @draft}
      key={1}
      on.submit={
        id = await Server.charts.add(form)
        router.push("/charts/{id}")
      }
    >
      <ChartFields chart={edit @draft} palette={palette} on.cancel={on.close()}/>
    </form>
  </dialog.Dialog>
}

pub view EditChartDialog(card: ChartCard, palette: [Swatch], on.close) {
  var draft = Draft.of(card.details)

  <dialog.Dialog aria-label="Edit chart" on.close={on.close()}>
    <h2>"Edit chart"</h2>
    <form
      edits={edit @draft}
      key={card.id}
      on.submit={
        await Server.charts.update(card.id, form)
        on.close()
      }
    >
      <ChartFields chart={edit @draft} palette={palette} on.cancel={on.close()}/>
    </form>
  </dialog.Dialog>
}

view ChartFields(edit chart: Draft<Details>, palette: [Swatch], on.cancel) {
  <Field label="Name" value={edit @chart.name} placeholder="Profit by month" required autofocus/>
  <ColorPicker ids={edit @chart.color_ids} palette={palette}/>
  <Field label="Dashboard" value={edit @chart.dashboard} placeholder="Finance" required/>
  <label>
    "Drawn as"
    <select value={edit @chart.kind}>
      for kind in ChartKind.all { <option value={kind.name}>{kind.name}</option> }
    </select>
  </label>
  <footer>
    <button type="button" on.click={on.cancel()}>"Cancel"</button>
    <button class="primary">"Save chart"</button>
  </footer>
}

view ColorPicker(edit ids: Draft<ColorIds>, palette: [Swatch]) {
  var search = ""
  live chosen = @ids.map(id => option_for(palette, id.text()))
  live matches = palette.filter(color => text_search.contains(color.name, @search))

  // The draft's `set` takes only a valid list, and this may still be too short.
  fn choose(options: [combobox.Option]) {
    @ids.clear()
    for option in options { @ids.add().set(option.value) }
  }

  <div class="color-picker">
    <label for="chart-colors">"Colors that appear together"</label>
    <combobox.MultiSelect
      id="chart-colors"
      form-part={edit @ids}
      chosen={@chosen}
      options={@matches.map(color => option_for(palette, color.id))}
      on.search={@search = value}
      on.change={choose(value)}
    >
      view row(option) { <ColorOption option={option} palette={palette}/> }
      view chip(option) { <ColorOption option={option} palette={palette}/> }
    </combobox.MultiSelect>
  </div>
}

fn option_for(palette: [Swatch], id: Str) -> combobox.Option {
  combobox.Option {
    value: id,
    label: palette.first_where(it => it.id == id)?.name else "A removed color",
  }
}

view ColorOption(option: combobox.Option, palette: [Swatch]) {
  <span class="named-patch">
    if palette.first_where(it => it.id == option.value) is some(color) {
      <Patch shade={color.shade}/>
    }
    {option.label}
  </span>
}
