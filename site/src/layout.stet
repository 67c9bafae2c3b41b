// What the screens share.
import avatar { Avatar }
import drafts
import icons { Icon }
import router
import widgets/dialog
import widgets/toasts
import widgets/tooltips
import ../../src/account
import ../../src/club
import ./sign_in { SignInAgain }

// Goes around every screen.
pub view Layout(children: view()) {
  <title>"What to Fix First"</title>
  if Server.session_ended { <SignInAgain/> }

  // An invisible screen keeps its typing and its scroll position.
  <div class.signed-out={Server.session_ended}>children()</div>
  <dialog.ConfirmDialog/>
  <toasts.ToastList/>
  <tooltips.Tooltips/>

  // The last title wins, and the screen's may be private.
  if Server.session_ended { <title>"Sign in again"</title> }
}

// Goes around the forms that need no account.
pub view Lobby(children: view()) in Layout {
  <main class="flow narrow">children()</main>
}

// Goes around the screens that need an account.
pub view Shell(children: view()) in Layout {
  live me = await Server.account.me()
  live about = await Server.club.about()
  live section = router.segments().first() else "results"

  fn current(name: Str) -> Literal? {
    if @section == name { "page" } else { none }
  }

  task live { await Server.follow_changes() }

  <div class="shell">
    <header>
      <a class="brand" href="/"><Icon name={icons.wrench}/><span>{@about.name}</span></a>
      <nav>
        <a href="/" aria-current={current("results")}><Icon name={icons.list_ordered}/>"Results"</a>
        <a href="/respond" aria-current={current("respond")}><Icon name={icons.coins}/>"Respond"</a>
        <a href="/rounds" aria-current={current("rounds")}><Icon name={icons.history}/>"Rounds"</a>
        if @me.is_manager {
          <a href="/features" aria-current={current("features")}>
            <Icon name={icons.dumbbell}/>"Features"
          </a>
          <a href="/people" aria-current={current("people")}><Icon name={icons.users}/>"People"</a>
          <a href="/settings" aria-current={current("settings")}>
            <Icon name={icons.settings}/>"Settings"
          </a>
        }
      </nav>
      <div class="row account">
        <a href="/account" aria-label="Your account"><Avatar name={@me.name}/></a>
        <button class="ghost small" on.click={Server.sign_out("/")}>"Sign out"</button>
      </div>
    </header>
    <main class="flow">
      children()
      <drafts.UnsavedDrafts/>
    </main>
  </div>
}

// An input and its label. If what's typed is refused, Stet puts the reason after the label, inside
// the div.
pub view Field(label: Str, ...input) {<div><label>{label} <input .../></label></div>}
