// What the screens share.
import avatar { Avatar }
import icons { Icon }
import router
import widgets/dialog
import widgets/menus
import widgets/toasts
import widgets/tooltips
import ../../src/account
import ../../src/requests
import ./sign_in { SignInAgain }

// Goes around every screen.
pub view Layout(children: view()) {
  <title>"Is It Converging"</title>
  if Server.session_ended { <SignInAgain/> }

  // An invisible screen keeps its typing and its scroll position.
  <div class.signed-out={Server.session_ended}>children()</div>
  <dialog.ConfirmDialog/>
  <toasts.ToastList class="toasts"/>
  <tooltips.Tooltips/>

  // The last title wins, and the screen's may be private.
  if Server.session_ended { <title>"Sign in again"</title> }
}

// Goes around the screens for someone who hasn't signed in.
pub view Doorway(children: view()) in Layout { <main class="flow narrow">children()</main> }

// Goes around the screens for the lab's members.
pub view Shell(children: view()) in Layout {
  live name = await Server.account.my_name()
  live is_leader = await Server.account.is_leader()
  live to_answer = await Server.requests.to_answer()

  task live { await Server.follow_changes() }

  <div class="shell">
    <header>
      <a class="brand" href="/"><Icon name={icons.atom}/>"Is It Converging"</a>
      <Sections is_leader={@is_leader} waiting_count={@to_answer.size}/>
      <div class="row">
        <menus.Menu class="ghost" aria-label="Account menu">
          view label() {
            <Avatar name={@name}/>
            <span class="wide-only my-name">{@name}</span>
          }
          <menus.MenuLink href="/account">"Your account"</menus.MenuLink>
          if @is_leader { <menus.MenuLink href="/people">"People"</menus.MenuLink> }
          <menus.MenuItem on.click={Server.sign_out("/")}>"Sign out"</menus.MenuItem>
        </menus.Menu>
      </div>
    </header>
    <main class="flow">children()</main>
  </div>
}

view Sections(is_leader: Bool, waiting_count: Int) {
  live section = router.segments().first() else ""

  <nav>
    <a href="/" aria-current={if @section == "" { "page" }}>
      <Icon name={icons.layout_grid}/>"Board"
    </a>
    <a href="/mine" aria-current={if @section == "mine" { "page" }}>
      <Icon name={icons.notebook_pen}/>"My runs"
      if waiting_count > 0 {
        <span class="badge">"{waiting_count}"<span class="sr-only">" to answer"</span></span>
      }
    </a>
    if is_leader {
      <a href="/review" aria-current={if @section == "review" { "page" }}>
        <Icon name={icons.hourglass}/>"Review"
      </a>
    }
    <a href="/archive" aria-current={if @section == "archive" { "page" }}>
      <Icon name={icons.archive}/>"Archive"
    </a>
  </nav>
}

// An input and its label. If what's typed is refused, Stet puts the reason after the label, inside
// the div.
pub view Field(label: Str, ...input) {<div><label>{label} <input .../></label></div>}
