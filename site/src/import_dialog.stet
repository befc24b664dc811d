// The way back in for the JSON that Export gives.
import extra/code_view
import widgets/dialog
import widgets/toasts
import ../../share/import_size { max_entries }
import ../../src/importing

const example = `{"Revenue": "#1F77B4", "Cost": "#FF7F0E"}`

pub view ImportDialog(on.close) {
  var text = ""

  <dialog.Dialog aria-label="Import a palette" on.close={on.close()}>
    <h2>"Import a palette"</h2>
    <form
      class="import-form"
      on.submit={
        imported = await Server.importing.paste(@text)
        toasts.show("{imported.added} added, {imported.already_there} already there")
        on.close()
      }
    >
      <p class="muted">
        "Paste up to {max_entries} colors, in the JSON that Export gives. New ones are added. To change the shade of one that's already there, propose it."
      </p>
      <code_view.CodeField
        aria-label="Colors as JSON"
        language="json"
        line_numbers={false}
        value={edit @text}
        placeholder={example}
        required
        autofocus
      />
      <footer>
        <button type="button" on.click={on.close()}>"Cancel"</button>
        <button class="primary">"Import the colors"</button>
      </footer>
    </form>
  </dialog.Dialog>
}
