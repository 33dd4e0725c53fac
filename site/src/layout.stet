// The frames around the screens.
import avatar { Avatar }
import icons { Icon }
import router
import widgets/dialog
import widgets/menus
import widgets/toasts
import widgets/tooltips
import ../../src/account
import ./patch { Patch }
import ./recording { RecordDialog }
import ./sign_in { SignInAgain }

// Goes around every screen.
pub view Layout(children: view()) {
  <title>"From Visitor to Mender"</title>
  if Server.session_ended { <SignInAgain/> }

  // An invisible screen keeps its typing and its scroll position.
  <div class.signed-out={Server.session_ended}>children()</div>
  <dialog.ConfirmDialog/>
  <toasts.ToastList/>
  <tooltips.Tooltips/>

  // The last title wins, and the screen's may be private.
  if Server.session_ended { <title>"Sign in again"</title> }
}

// Goes around the screens that need no account.
pub view Doorstep(children: view()) {
  <main class="flow narrow doorstep">
    <div class="bunting" aria-hidden="true">
      <Patch mender_count={1} learners={[2, 0]}/>
      <Patch mender_count={2} learners={[1]}/>
      <Patch mender_count={3} learners={[]}/>
    </div>
    <p class="app-name">"From Visitor to Mender"</p>
    children()
  </main>
}

// Goes around the screens of the book.
pub view Shell(children: view()) in Layout {
  live me = await Server.account.me()

  task live { await Server.follow_changes() }

  <div class="shell">
    <header>
      <a class="brand" href="/"><Icon name={icons.spool}/>"Visitor to Mender"</a>
      if @me.standing is not :learner {
        <nav>
          <NavLink href="/" section=""><Icon name={icons.house}/>"Home"</NavLink>
          if @me.standing is :organizer {
            <NavLink href="/invitations" section="invitations">
              <Icon name={icons.mail}/>"Invitations"
            </NavLink>
          }
          <NavLink href="/skills" section="skills"><Icon name={icons.scissors}/>"Skills"</NavLink>
          <NavLink href="/people" section="people"><Icon name={icons.users}/>"People"</NavLink>
          <NavLink href="/sessions" section="sessions">
            <Icon name={icons.calendar_days}/>"Sessions"
          </NavLink>
        </nav>
      }
      <div class="row end"><AccountMenu me={@me}/></div>
    </header>
    <main class="flow">children()</main>
  </div>
  <RecordDialog/>
}

view AccountMenu(me: account.Me) {
  <menus.Menu class="ghost" aria-label="Your account">
    view label() {
      <Avatar name={me.name}/>
      <span class="wide-only">{me.name}</span>
    }
    <menus.MenuLink href="/people/{me.id}">"Your page"</menus.MenuLink>
    <menus.MenuLink href="/account">"Your password"</menus.MenuLink>
    <menus.MenuItem on.click={Server.sign_out("/")}>"Sign out"</menus.MenuItem>
  </menus.Menu>
}

view NavLink(section: Str, children: view(), ...a) {
  live is_current = (router.segments().first() else "") == section

  <a aria-current={if @is_current { "page" }} ...>
    children()
  </a>
}
