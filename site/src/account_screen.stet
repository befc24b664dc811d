// A user's own account.
import editing { Draft }
import widgets/toasts
import ../../share/vision { Vision }
import ../../src/account { UserName }
import ../../src/visions { OwnVision, VisionChoice }
import ./layout { Field, Shell }

view AccountScreen() at "/account" in Shell {
  live me = await Server.account.me()
  live own = await Server.visions.mine()

  <title>"Your account · Distinct"</title>
  <header>
    <hgroup><h1>"Your account"</h1><p>"Your role: {@me.role.name}"</p></hgroup>
  </header>
  <div class="stack settings">
    <NameForm name={@me.name}/>
    <VisionForm own={@own}/>
    <PasswordForm/>
  </div>
}

view NameForm(name: UserName) {
  var draft = Draft.of(name)

  <form
    class="card"
    edits={edit @draft}
    key={1}
    on.submit={
      await Server.account.rename(form)
      toasts.show("Your name has been saved.")
    }
  >
    <h2>"Name"</h2>
    <Field label="What your teammates call you" value={edit @draft} required autocomplete="name"/>
    <footer><button>"Save name"</button></footer>
  </form>
}

// A form that `edits` or awaits would stop some presses, and one that hides it must never be
// stopped.
view VisionForm(own: OwnVision) {
  // The form follows what's saved until it's touched. `begun_at` is the revision that it had then.
  var unsaved: VisionChoice? = none
  var begun_at: Int? = none
  live choice = @unsaved else own.choice

  fn change_to(choice: VisionChoice) {
    @unsaved = choice
    @begun_at = @begun_at else own.revision
  }

  action save(choice: VisionChoice) {
    overlap if running

    if Server.visions.choose.pending.last()?.args.choice == choice { return }
    await Server.visions.choose(@begun_at.take() else own.revision, choice)
    if @unsaved == choice { @unsaved = none }
    @begun_at = none
    toasts.show("Your choice has been saved.")
  }

  <form class="card" data-never-store="" on.submit={save(@choice)}>
    <h2>"Color vision"</h2>
    <p class="muted">
      "Sharing this tells keepers whether a colorblind reader has seen a new shade. Your judgments count the same either way."
    </p>
    <label>
      "How you see color"
      <select value={@choice.kind} on.change={change_to(VisionChoice { ..@choice, kind: value })}>
        <option value="">"I'd rather not say"</option>
        for kind in Vision.all { <option value={kind.name}>{kind.description}</option> }
      </select>
    </label>
    <label>
      <input
        type="checkbox"
        checked={@choice.is_shared}
        on.change={change_to(VisionChoice { ..@choice, is_shared: checked })}
      />
      "Show this beside my judgments"
    </label>
    <footer>
      if save.running { <span class="muted" role="status">"Saving…"</span> }
      <button>"Save color vision"</button>
    </footer>
  </form>
}

view PasswordForm() {
  <form
    class="card"
    on.submit={
      await Server.account.change_password(form)
      form.reset()
      toasts.show("Your password has been changed.")
    }
  >
    <h2>"Password"</h2>
    <Field
      label="Current password"
      name="old_password"
      type="password"
      required
      autocomplete="current-password"
    />
    <Field
      label="New password"
      name="new_password"
      type="password"
      required
      autocomplete="new-password"
    />
    <footer><button>"Change password"</button></footer>
  </form>
}
