// The dialogs in which a designer enters a color.
import widgets/dialog
import ../../src/palette
import ./layout { Field }
import ./swatches { ShadeField, entered_shade }

pub view NewColorDialog(on.close) {
  var shade = ""

  <dialog.Dialog aria-label="New color" on.close={on.close()}>
    <h2>"New color"</h2>
    <form
      on.submit={
        _ = await Server.palette.add(entered_shade(@shade), form)
        on.close()
      }
    >
      <Field label="Name" name="name" placeholder="Revenue" required autocomplete="off" autofocus/>
      <ShadeField label="Shade" text={edit @shade}/>
      <Field label="What it stands for (optional)" name="usage" autocomplete="off"/>
      <footer>
        <button type="button" on.click={on.close()}>"Cancel"</button>
        <button class="primary">"Add to the palette"</button>
      </footer>
    </form>
  </dialog.Dialog>
}
