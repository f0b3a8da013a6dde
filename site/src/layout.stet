// What the screens share.
import avatar { Avatar }
import icons { Icon }
import widgets/dialog
import widgets/toasts
import ../../src/account
import ./sign_in { SignInAgain }

// Goes around every screen.
pub view Layout(children: view()) {
  <title>"Consensus Rounds"</title>
  if Server.session_ended { <SignInAgain/> }

  // An invisible screen keeps its typing and its scroll position.
  <div class.signed-out={Server.session_ended}>children()</div>
  <dialog.ConfirmDialog/>
  <toasts.ToastList/>

  // The last title wins, and the screen's may be private.
  if Server.session_ended { <title>"Sign in again"</title> }
}

// Goes around the screens that need no account.
pub view Doorway(children: view()) in Layout { <Centered>children()</Centered> }

pub view Centered(children: view()) {
  <main class="flow doorway">
    <Brand/>
    children()
  </main>
}

// Goes around the screens that need an account.
pub view Shell(children: view()) in Layout {
  live name = await Server.account.my_name()
  live is_admin = await Server.account.is_admin()

  task live { await Server.follow_changes() }

  <div class="shell">
    <header>
      <Brand/>
      <div class="row end">
        if @is_admin { <a class="button ghost" href="/people">"People"</a> }
        <a class="button ghost" href="/account" aria-label="Your account">
          <Avatar name={@name}/>
          <span class="wide-only own-name">{@name}</span>
        </a>
        <button class="ghost" on.click={Server.sign_out("/")}>"Sign out"</button>
      </div>
    </header>
    <main class="flow">children()</main>
  </div>
}

view Brand() {
  <a class="brand" href="/"><Icon name={icons.target}/><span>"Consensus Rounds"</span></a>
}

// An input and its label. If what's typed is refused, Stet puts the reason after the label, inside
// the div.
pub view Field(label: Str, ...input) {<div><label>{label} <input .../></label></div>}
