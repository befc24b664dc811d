// What the screens share.
import avatar { Avatar }
import icons { Icon }
import router
import widgets/dialog
import widgets/menus
import widgets/toasts
import ../../src/account
import ../../src/review
import ./sign_in { SignInAgain }

// Goes around every screen.
pub view Layout(children: view()) {
  <title>"Distinct"</title>
  if Server.session_ended { <SignInAgain/> }

  // An invisible screen keeps its typing and its scroll position.
  <div class.signed-out={Server.session_ended}>children()</div>
  <dialog.ConfirmDialog/>
  <toasts.ToastList/>

  // The last title wins, and the screen's may be private.
  if Server.session_ended { <title>"Sign in again"</title> }
}

// Goes around the screens that need an account.
pub view Shell(children: view()) in Layout {
  live me = await Server.account.me()

  task live { await Server.follow_changes() }

  <div class="shell">
    <header>
      <a class="brand" href="/"><Logo/>"Distinct"</a>
      <nav>
        <a href="/" aria-current={current_in(["", "colors", "propose"])}>
          <Icon name={icons.palette}/>"Palette"
        </a>
        <a href="/charts" aria-current={current_in(["charts"])}>
          <Icon name={icons.chart_column}/>"Charts"
        </a>
        <a href="/proposals" aria-current={current_in(["proposals"])}>
          <Icon name={icons.pipette}/>"Proposals"
        </a>
        if @me.role != :waiting { <ReviewLink/> }
        <a href="/history" aria-current={current_in(["history"])}>
          <Icon name={icons.history}/>"History"
        </a>
      </nav>
      <div class="row"><AccountMenu me={@me}/></div>
    </header>
    <main class="flow">children()</main>
  </div>
}

view ReviewLink() {
  live count = Server.review.queue_size()

  <a href="/review" aria-current={current_in(["review", "pairs"])}>
    <Icon name={icons.eye}/>"Review"
    if @count is some(count) and count > 0 { <span class="badge primary">{count}</span> }
  </a>
}

view AccountMenu(me: account.Me) {
  <menus.Menu class="ghost" aria-label="Your menu">
    view label() {
      <Avatar name={me.name}/>
      <span class="wide-only my-name">{me.name}</span>
    }
    <menus.MenuLink href="/account">"Your account"</menus.MenuLink>
    if me.may_keep { <menus.MenuLink href="/people">"People"</menus.MenuLink> }
    <menus.MenuItem on.click={Server.sign_out("/")}>"Sign out"</menus.MenuItem>
  </menus.Menu>
}

// A link's `aria-current`, which marks it while the address begins with one of these sections.
fn current_in(sections: [Str]) -> Text? {
  if sections.has(router.segments().first() else "") { "page" } else { none }
}

pub view Logo() {
  <svg class="logo" viewBox="0 0 24 24" aria-hidden="true">
    <rect x="1" y="9" width="10" height="13" rx="2.5" fill="#E69F00"/>
    <rect x="13" y="2" width="10" height="20" rx="2.5" fill="#0072B2"/>
  </svg>
}

// Stands in for a list that has nothing in it.
pub view Empty(title: Str, children: view()) {
  <div class="empty"><h2>{title}</h2><p>children()</p></div>
}

// An input and its label. If what's typed is refused, Stet puts the reason after the label, inside
// the div.
pub view Field(label: Str, ...input) {<div><label>{label} <input .../></label></div>}
