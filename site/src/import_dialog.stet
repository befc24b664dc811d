// The way back in for the JSON that Export gives.
import widgets/dialog
import widgets/toasts
import ../../src/importing

const example = `{"Revenue": "#1F77B4", "Cost": "#FF7F0E"}`

pub view ImportDialog(on.close) {
  <dialog.Dialog aria-label="Import a palette" on.close={on.close()}>
    <h2>"Import a palette"</h2>
    <form
      on.submit={
        imported = await Server.importing.paste(form)
        toasts.show("{imported.added} added, {imported.already_there} already there")
        on.close()
      }
    >
      <div class="import-box">
        <label>
          "Colors as JSON"
          <textarea
            name="text"
            placeholder={example}
            required
            spellcheck="false"
            autofocus
          ></textarea>
        </label>
      </div>
      <p class="muted">
        "Paste up to 200 colors, as Export gives them. New ones are added. To change the shade of one that's already there, propose it."
      </p>
      <footer>
        <button type="button" on.click={on.close()}>"Cancel"</button>
        <button class="primary">"Import the colors"</button>
      </footer>
    </form>
  </dialog.Dialog>
}
