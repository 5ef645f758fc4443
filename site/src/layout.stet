// What the screens share.
import avatar { Avatar }
import icons { Icon }
import router
import tab
import widgets/toasts
import ../../src/account
import ./clock
import ./countdown { OutageBanner }
import ./second_press
import ./sign_in { SignInAgain }

// Goes around every screen.
pub view Layout(children: view()) {
  <title>"Minutes of Battery Left"</title>
  if Server.session_ended { <SignInAgain/> }

  // An invisible screen keeps its typing and its scroll position.
  <div class.signed-out={Server.session_ended}>children()</div>

  // The last title wins, and the screen's may be private.
  if Server.session_ended { <title>"Sign in again"</title> }
}

// Goes around the screens that a visitor may use.
pub view VisitorLayout(children: view()) in Layout { <main class="flow narrow">children()</main> }

// Goes around the screens that need an account.
pub view Shell(children: view()) in Layout {
  live me = await Server.account.me()
  live section = router.segments().first() else ""

  task live { await Server.follow_changes() }

  // A hidden tab doesn't follow changes, but its title has to show a new outage or a lower reading.
  task refresh_while_hidden {
    run while not tab.visible

    loop {
      await sleep(15s)
      Server.refresh()
    }
  }

  <div class="shell">
    <header>
      <a class="brand" href="/"><Icon name={icons.battery_low}/>"Minutes of Battery Left"</a>
      <nav>
        <a href="/" aria-current={if @section == "" { "page" }}>
          <Icon name={icons.timer}/>"Board"
        </a>
        <a href="/plan" aria-current={if @section == "plan" { "page" }}>
          <Icon name={icons.server}/>"Plan"
        </a>
        <a href="/outages" aria-current={if @section == "outages" { "page" }}>
          <Icon name={icons.scroll_text}/>"History"
        </a>
        if @me.duties.has(:invite_people) {
          <a href="/people" aria-current={if @section == "people" { "page" }}>
            <Icon name={icons.users}/>"People"
          </a>
        }
      </nav>
      <div class="row">
        <a class="account" href="/account" aria-label="Your account">
          <span class="wide-only">{@me.name}</span>
          <Avatar name={@me.name}/>
        </a>
      </div>
    </header>
    <main class="flow">
      if @section != "" { <OutageBanner/> }
      children()
    </main>
  </div>
  <clock.Clockwork/>
  <second_press.Questions/>
  <toasts.ToastList/>
}

// An input and its label. If what's typed is refused, Stet puts the reason after the label, inside
// the div.
pub view Field(label: Str, ...input) {<div><label>{label} <input .../></label></div>}
