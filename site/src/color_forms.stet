// The dialogs in which a designer enters a color, or renames one.
import editing { Draft }
import widgets/dialog
import ../../src/palette { Label }
import ./layout { Field }
import ./swatches { ShadeField, entered_shade }

pub view NewColorDialog(on.close) {
  var shade = ""

  <dialog.Dialog aria-label="New color" on.close={on.close()}>
    <h2>"New color"</h2>
    <form
      on.submit={
        _ = await Server.palette.add(entered_shade(@shade), form)
        on.close()
      }
    >
      <Field label="Name" name="name" placeholder="Revenue" required autocomplete="off" autofocus/>
      <ShadeField label="Shade" text={@shade} on.enter={@shade = value}/>
      <Field label="What it stands for (optional)" name="usage" autocomplete="off"/>
      <footer>
        <button type="button" on.click={on.close()}>"Cancel"</button>
        <button class="primary">"Add to the palette"</button>
      </footer>
    </form>
  </dialog.Dialog>
}

pub view EditColorDialog(id: Text, label: Label, on.close) {
  var draft = Draft.of(label)

  <dialog.Dialog aria-label="Edit color" on.close={on.close()}>
    <h2>"Edit color"</h2>
    <form
      edits={edit @draft}
      key={id}
      on.submit={
        await Server.palette.relabel(id, form)
        on.close()
      }
    >
      <Field label="Name" value={edit @draft.name} required autofocus/>
      <Field label="What it stands for (optional)" value={edit @draft.usage}/>
      <p class="muted">"To change its shade, propose a new one."</p>
      <footer>
        <button type="button" on.click={on.close()}>"Cancel"</button>
        <button class="primary">"Save"</button>
      </footer>
    </form>
  </dialog.Dialog>
}
