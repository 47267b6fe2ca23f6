// What the screens share.
import avatar { Avatar }
import icons { Icon }
import router
import widgets/dialog
import widgets/toasts
import ../../src/account
import ./sign_in { SignInAgain }

// Goes around every screen.
pub view Layout(children: view()) {
  <title>"Follow-Ups That Fit"</title>
  if Server.session_ended { <SignInAgain/> }

  // An invisible screen keeps its typing and its scroll position.
  <div class.signed-out={Server.session_ended}>children()</div>

  // The last title wins, and the screen's may be private.
  if Server.session_ended { <title>"Sign in again"</title> }
}

// Goes around the screens that a visitor may use.
pub view VisitorLayout(children: view()) in Layout {
  <main class="flow narrow">children()</main>
}

// Goes around the screens that need an account.
pub view Shell(children: view()) in Layout {
  live me = await Server.account.me()

  task live { await Server.follow_changes() }

  <div class="shell">
    <header>
      <a class="brand" href="/"><Icon name={icons.calendar_check}/>"Follow-Ups That Fit"</a>
      <nav>
        <a href="/" aria-current={current("")}><Icon name={icons.sun}/>"Today"</a>
        if @me.is_on_team {
          <a href="/prospects" aria-current={current("prospects")}>
            <Icon name={icons.contact}/>"Prospects"
          </a>
          <a href="/patterns" aria-current={current("patterns")}>
            <Icon name={icons.route}/>"Patterns"
          </a>
          <a href="/calendar" aria-current={current("calendar")}>
            <Icon name={icons.calendar_off}/>"Days off"
          </a>
        }
        if @me.is_lead {
          <a href="/team" aria-current={current("team")}><Icon name={icons.users}/>"Team"</a>
        }
      </nav>
      <div class="row">
        <a href="/account" aria-label="Your account"><Avatar name={@me.name}/></a>
        <button class="ghost small" on.click={Server.sign_out("/")}>"Sign out"</button>
      </div>
    </header>
    <main class="flow">children()</main>
  </div>
  <dialog.ConfirmDialog/>
  <toasts.ToastList/>
}

// The `aria-current` of the link to a section of the app.
fn current(section: Str) -> Literal? {
  if (router.segments().first() else "") == section { "page" } else { none }
}

// An input and its label. If what's typed is refused, Stet puts the reason after the label, inside
// the div.
pub view Field(label: Str, ...input) {<div><label>{label} <input .../></label></div>}

// The buttons at the foot of a dialog's form.
pub view SaveOrCancel(label: Str, on.cancel) {
  <footer>
    <button type="button" on.click={on.cancel()}>"Cancel"</button>
    <button class="primary">{label}</button>
  </footer>
}
