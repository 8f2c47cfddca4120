// What the screens share.
import avatar { Avatar }
import drafts
import icons { Icon }
import router
import widgets/dialog
import widgets/menus
import widgets/toasts
import ../../src/account { Me }
import ./sign_in { SignInAgain }

// Goes around every screen.
pub view Layout(children: view()) {
  <title>"Workload Planner"</title>
  if Server.session_ended { <SignInAgain/> }

  // An invisible screen keeps its typing and its scroll position.
  <div class.signed-out={Server.session_ended}>
    children()
    <drafts.UnsavedDrafts/>
    <dialog.ConfirmDialog/>
    <toasts.ToastList/>
  </div>

  // The last title wins, and the screen's may be private.
  if Server.session_ended { <title>"Sign in again"</title> }
}

// Goes around the screens that a visitor can use.
pub view Lobby(children: view()) in Layout { <main class="flow narrow">children()</main> }

// Goes around the screens that need an account.
pub view Shell(children: view()) in Layout {
  live me = await Server.account.me()

  task live { await Server.follow_changes() }

  <div class="shell">
    <header>
      <a class="brand" href="/"><Icon name={icons.shield_check}/>"Workload Planner"</a>
      <nav>
        <NavLink section="" href="/"><Icon name={icons.sliders_horizontal}/>"Sheet"</NavLink>
        <NavLink section="rules" href="/rules"><Icon name={icons.list_checks}/>"Rules"</NavLink>
        <NavLink section="plans" href="/plans"><Icon name={icons.flag}/>"Plans"</NavLink>
        <NavLink section="results" href="/results">
          <Icon name={icons.calendar_check}/>"Results"
        </NavLink>
        if @me.manages {
          <NavLink section="people" href="/people"><Icon name={icons.users}/>"People"</NavLink>
        }
      </nav>
      <div class="row"><AccountMenu me={@me}/></div>
    </header>
    children()
  </div>
}

view NavLink(section: Str, children: view(), ...a) {
  live is_current = (router.segments().first() else "") == section

  <a aria-current={if @is_current { "page" }} ...>
    children()
  </a>
}

view AccountMenu(me: Me) {
  <menus.Menu aria-label="Account menu" class="ghost">
    view label() {
      <Avatar name={me.name}/>
      <span class="wide-only">{me.name} <span class="muted">" · {me.role.name}"</span></span>
    }
    <menus.MenuLink href="/account">"Your account"</menus.MenuLink>
    <menus.MenuItem on.click={Server.sign_out("/")}>"Sign out"</menus.MenuItem>
  </menus.Menu>
}

// An input and its label. If what's typed is refused, Stet puts the reason after the label, inside
// the div.
pub view Field(label: Str, ...input) {<div><label>{label} <input .../></label></div>}
