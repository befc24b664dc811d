// The first screen, which has every color.
import icons { Icon }
import ../../share/shades
import ../../src/account
import ../../src/pairs { Swatch }
import ../../src/palette
import ./color_forms { NewColorDialog }
import ./layout { Empty, Shell }
import ./swatches { Patch }

view PaletteScreen() at "/" in Shell {
  live overview = await Server.palette.swatches()
  live me = await Server.account.me()
  var is_adding = false

  <title>"Palette · Distinct"</title>
  <header>
    <hgroup>
      <h1>"Palette"</h1>
      <p>"The named colors in your team's dashboards."</p>
    </hgroup>
    if @me.may_design {
      <button class="primary" on.click={@is_adding = true}>
        <Icon name={icons.plus}/>"Add a color"
      </button>
    }
  </header>
  if @overview.is_empty() {
    <Empty title="No colors yet">
      "Designers enter the colors first, and then the charts that use them."
    </Empty>
  }
  <ul class="color-grid">
    for color in @overview { <ColorCard color={color}/> }
  </ul>
  if @is_adding { <NewColorDialog on.close={@is_adding = false}/> }
}

view ColorCard(color: Swatch) {
  <li class="color-card tile">
    <Patch shade={color.shade}/>
    <div>
      <h2><a href="/colors/{color.id}">{color.name}</a></h2>
      <code>{shades.hex(color.shade)}</code>
    </div>
  </li>
}
