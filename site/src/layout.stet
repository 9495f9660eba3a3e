// What the screens share.
import avatar { Avatar }
import icons { Icon }
import router
import widgets/dialog
import widgets/menus
import widgets/toasts
import ../../src/account
import ../../src/alerts
import ./sign_in { SignInAgain }

// Goes around every screen.
pub view Layout(children: view()) {
  <title>"Admissions Panel Roster"</title>
  if Server.session_ended { <SignInAgain/> }

  // An invisible screen keeps its typing and its scroll position.
  <div class.signed-out={Server.session_ended}>
    children()
    <dialog.ConfirmDialog/>
    <toasts.ToastList/>
  </div>

  // The last title wins, and the screen's may be private.
  if Server.session_ended { <title>"Sign in again"</title> }
}

// Goes around the screens that a visitor can reach.
pub view VisitorLayout(children: view()) in Layout { <Porch>children()</Porch> }

// The error page draws this itself, since it's only given the outermost layout.
pub view Porch(children: view()) {
  <main class="porch stack">
    <p class="crest">
      <Icon name={icons.graduation_cap}/>
      "Admissions Panel Roster"
      <small>"Fill every interview panel, and keep every appeal fair."</small>
    </p>
    children()
  </main>
}

// Goes around the screens that need an account.
pub view Shell(children: view()) in Layout {
  live me = await Server.account.me()

  task live { await Server.follow_changes() }

  <div class="shell">
    <header>
      <a class="brand" href="/"><Icon name={icons.graduation_cap}/>"Panel Roster"</a>
      <nav>
        if @me.is_registrar {
          <NavLink section="grid"><Icon name={icons.layout_grid}/>"Roster"</NavLink>
          <NavLink section="declarations">
            <Icon name={icons.bell}/>"Declarations"<AlertCount/>
          </NavLink>
          <NavLink section="appeals"><Icon name={icons.scale}/>"Appeals"</NavLink>
          <NavLink section="timetable"><Icon name={icons.calendar_days}/>"Timetable"</NavLink>
          <NavLink section="staff"><Icon name={icons.users}/>"Staff"</NavLink>
        }
        if @me.is_on_roster or not @me.is_registrar {
          <NavLink section="panels"><Icon name={icons.clipboard_list}/>"Panels"</NavLink>
          <NavLink section="families"><Icon name={icons.handshake}/>"Families"</NavLink>
        }
      </nav>
      <div class="row">
        <menus.Menu class="ghost" aria-label="Account">
          view label() {
            <Avatar name={@me.name}/> <span class="wide-only">{@me.name}</span>
          }
          <menus.MenuLink href="/account">"Your password"</menus.MenuLink>
          <menus.MenuItem on.click={Server.sign_out("/")}>"Sign out"</menus.MenuItem>
        </menus.Menu>
      </div>
    </header>
    children()
  </div>
}

view AlertCount() {
  live waiting = Server.alerts.waiting()

  count = @waiting?.size else 0

  <span role="status">
    if count > 0 {
      <span class="badge danger" aria-label={count.with_noun("alert", "alerts")}>"{count}"</span>
    }
  </span>
}

view NavLink(section: Str, children: view()) {
  <a href="/{section}" aria-current={if router.segments().first() == section { "page" }}>
    children()
  </a>
}

// An input and its label. If what's typed is refused, Stet puts the reason after the label, inside
// the div.
pub view Field(label: Str, ...input) {<div><label>{label} <input .../></label></div>}
