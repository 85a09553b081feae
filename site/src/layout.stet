// The frames that go around the screens.
import avatar { Avatar }
import icons { Icon }
import widgets/dialog
import widgets/toasts
import ../../share/directions { isolated }
import ../../src/account
import ./half_finished_turn
import ./sign_in { SignInAgain }

// Goes around every screen.
pub view Layout(children: view()) {
  <title>"The Jumbled Skeleton"</title>
  if Server.session_ended { <SignInAgain/> }

  // An invisible screen keeps its typing and its scroll position.
  <div class.signed-out={Server.session_ended}>children()</div>
  <dialog.ConfirmDialog/>
  <toasts.ToastList/>

  // The last title wins, and the screen's may be private.
  if Server.session_ended { <title>"Sign in again"</title> }
}

// Goes around the screens that need an account.
pub view Shell(children: view()) in Layout {
  live name = await Server.account.my_name()

  task live { await Server.follow_changes() }

  fn sign_out() {
    half_finished_turn.erase_all()
    Server.sign_out("/")
  }

  <div class="shell">
    <header>
      <Brand/>
      <div class="row end">
        <a class="row me" href="/account" aria-label="Your account">
          <Avatar name={@name}/>
          <span class="wide-only">{isolated(@name)}</span>
        </a>
        <button class="ghost small" on.click={sign_out()}>"Sign out"</button>
      </div>
    </header>
    <main class="flow">children()</main>
  </div>
}

// Goes around the screens that a visitor may see too.
pub view Doorway(children: view()) in Layout { <PlainFrame>children()</PlainFrame> }

pub view PlainFrame(children: view()) {
  <div class="shell">
    <header>
      <Brand/>
      <div class="end"></div>
    </header>
    <main class="flow">children()</main>
  </div>
}

view Brand() {
  <a class="brand" href="/"><Icon name={icons.skull}/>"The Jumbled Skeleton"</a>
}

// An input and its label. If what's typed is refused, Stet puts the reason after the label, inside
// the div.
pub view Field(label: Str, ...input) {<div><label>{label} <input .../></label></div>}
