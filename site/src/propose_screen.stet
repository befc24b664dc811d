// Where a designer tries shades for a color, and sees what each would need before proposing it.
import calls
import router
import ../../share/shades { Shade }
import ../../share/simulation
import ../../src/account
import ../../src/pairs { Swatch }
import ../../src/palette { ColorPage }
import ../../src/proposing { NewShade }
import ./layout { Field, Shell }
import ./stakes { BeforeAndAfter, Stakes }
import ./swatches { Patch, ShadeField, entered_shade }

view ProposeScreen(id: Text) at "/colors/{id}/propose" in Shell {
  live saved = await Server.palette.one(id)
  live me = await Server.account.me()
  live color = @saved.swatch
  var text = shades.hex(@saved.swatch.shade)
  live shade = shades.parse(@text) else @color.shade
  live latest = Server.proposing.preview([NewShade { color_id: id, shade: @shade }])
  live preview = calls.keep_previous(@latest)
  live around = @preview.value else @saved.surroundings

  <title>"Try a shade for {@color.name} · Distinct"</title>
  <header>
    <hgroup>
      <h1>"Try a shade for {@color.name}"</h1>
      <p>
        "Earlier judgments of the same shades still count. Nothing is saved until you propose it."
      </p>
    </hgroup>
  </header>
  <div class="with-aside aside-first">
    <aside class="card stack">
      <BeforeAndAfter before={@color.shade} after={@shade}/>
      <Suggestions color={@saved} on.pick={@text = shades.hex(value)}/>
      <ProposalForm color={@color} text={edit @text} may_design={@me.may_design}/>
    </aside>
    <div class="stack">
      if @around.pairs.first() is some(pair) {
        <CheckedShade checked={pair.first.shade} tried={@shade}/>
      }
      <Stakes around={@around}/>
    </div>
  </div>
}

// The last results stay on the screen until the next have come, which may take a while.
view CheckedShade(checked: Shade, tried: Shade) {
  <p role="status" class={if checked == tried { "muted" } else { "outlook" }}>
    if checked == tried {
      "These are for {shades.hex(checked)}."
    } else {
      "Checking {shades.hex(tried)}. Until then, these are for {shades.hex(checked)}."
    }
  </p>
}

view Suggestions(color: ColorPage, on.pick: Shade) {
  live neighbors = color.surroundings.pairs.map(pair => pair.second.shade)
  live suggested = simulation.suggestions(color.swatch.shade, @neighbors)

  if @suggested.is_empty() { return }
  <div class="suggestions">
    <small class="muted">"In a simulation, these stand further from its neighbors:"</small>
    for shade in @suggested {
      <button class="plain" aria-label="Try {shades.hex(shade)}" on.click={on.pick(shade)}>
        <Patch shade={shade}/>
        <code>{shades.hex(shade)}</code>
      </button>
    }
  </div>
}

view ProposalForm(color: Swatch, edit text: Text, may_design: Bool) {
  <form
    on.submit={
      id = await Server.proposing.propose(
        [NewShade { color_id: color.id, shade: entered_shade(@text) }],
        form,
      )
      router.push("/proposals/{id}")
    }
  >
    <ShadeField label="New shade" text={edit @text}/>
    if may_design {
      <Field label="Why (optional)" name="reason" autocomplete="off"/>
      <footer>
        <button type="button" on.click={router.push("/colors/{color.id}")}>"Cancel"</button>
        <button class="primary">"Propose it"</button>
      </footer>
    } else {
      <p class="muted">"Only a designer can propose it."</p>
    }
  </form>
}
