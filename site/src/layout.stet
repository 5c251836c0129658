// The frames around the screens.
import icons { Icon }
import router
import widgets/dialog
import widgets/toasts
import ../../src/team
import ./person { Face }
import ./sign_in { SignInAgain }

// Goes around every screen.
pub view Layout(children: view()) {
  <title>"On-Call Favors"</title>
  if Server.session_ended { <SignInAgain/> }

  // An invisible screen keeps its typing and its scroll position.
  <div class.signed-out={Server.session_ended}>children()</div>

  // The last title wins, and the screen's may be private.
  if Server.session_ended { <title>"Sign in again"</title> }
}

// Goes around the screens that need no account.
pub view VisitorLayout(children: view()) in Layout { <Entrance>children()</Entrance> }

pub view Entrance(children: view()) {
  <main class="flow narrow entrance">
    <p class="wordmark"><Icon name={icons.bell_ring}/>"On-Call Favors"</p>
    children()
  </main>
}

// Goes around the team's screens, and keeps them up to date with what the others do.
pub view Shell(children: view()) in Layout {
  live viewer = await Server.team.viewer()

  task live { await Server.follow_changes() }

  <div class="shell">
    <header>
      <a class="brand" href="/"><Icon name={icons.bell_ring}/><span>"On-Call Favors"</span></a>
      <nav>
        <NavLink to="/"><Icon name={icons.calendar_days}/>"Schedule"</NavLink>
        <NavLink to="/time-off"><Icon name={icons.tree_palm}/>"Time off"</NavLink>
        <NavLink to="/balances"><Icon name={icons.scale}/>"Balances"</NavLink>
        <NavLink to="/history"><Icon name={icons.scroll_text}/>"History"</NavLink>
        <NavLink to="/rotation"><Icon name={icons.repeat}/>"Rotation"</NavLink>
        if @viewer.is_lead {
          <NavLink to="/people"><Icon name={icons.users}/>"People"</NavLink>
        }
      </nav>
      <div class="row">
        <a class="person" href="/account" aria-label="Your account">
          <Face person={@viewer.me}/>
          <span class="wide-only my-name">{@viewer.me.name}</span>
        </a>
        <button class="ghost small" on.click={Server.sign_out("/")}>"Sign out"</button>
      </div>
    </header>
    <main class="flow">children()</main>
  </div>
  <dialog.ConfirmDialog/>
  <toasts.ToastList/>
}

view NavLink(to: Href, children: view()) {
  live section = router.segments().first() else ""
  live is_current = "{to}".strip_prefix("/") == @section

  <a href={to} aria-current={if @is_current { "page" }}>
    children()
  </a>
}

// An input and its label. If what's typed is refused, Stet puts the reason after the label, inside
// the div.
pub view Field(label: Str, ...input) {<div><label>{label} <input .../></label></div>}
