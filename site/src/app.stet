// The page. Each screen is a view with an address. To add one, write it in a file of its own and
// import that file here.
import calls { CallError }
import site
import ./account_screen
import ./chart_screens
import ./color_screen
import ./history_screen
import ./layout { Layout, Logo }
import ./my_judgments_screen
import ./pair_screen
import ./palette_screen
import ./people_screen
import ./proposal_list
import ./proposal_screen
import ./propose_screen
import ./reset_screens
import ./review_screen
import ./sign_in { Welcome }

const config = site.Config {}

// This takes a screen's place if there's no such address, or if a query that the screen awaits is
// refused.
view ErrorPage(error: CallError) at else in Layout {
  // If a session has just ended, the layout is already offering a sign-in.
  if error.kind is :signed_out and not Server.session_ended {
    <Welcome/>
  } else {
    <Refusal message={error.message}/>
  }
}

view Refusal(message: Str) {
  // So that someone who is waiting gets the palette as soon as they're let in.
  task live { await Server.follow_changes() }

  <main class="flow narrow refusal">
    <Logo/>
    <h1>{message}</h1>
    <div class="row">
      <a class="button" href="/">"Go to the palette"</a>
      <a class="button ghost" href="/account">"Your account"</a>
      <button class="ghost" on.click={Server.sign_out("/")}>"Sign out"</button>
    </div>
  </main>
}
