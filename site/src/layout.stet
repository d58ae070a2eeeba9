// What the screens share.
import avatar { Avatar }
import drafts
import icons { Icon }
import router
import widgets/dialog
import widgets/toasts
import ../../src/account
import ./sign_in { SignInAgain }

// Goes around every screen.
pub view Layout(children: view()) {
  <title>"Call for Missing Talks"</title>
  if Server.session_ended { <SignInAgain/> }

  // An invisible screen keeps its typing and its scroll position.
  <div class.signed-out={Server.session_ended}>children()</div>
  <dialog.ConfirmDialog/>
  <toasts.ToastList/>

  // The last title wins, and the screen's may be private.
  if Server.session_ended { <title>"Sign in again"</title> }
}

// Goes around the screens for choosing a password, and the error page.
pub view Doorway(children: view()) in Layout {
  <main class="flow narrow doorway"><Brand/> children()</main>
}

// Goes around the rest, with links to what this person may use.
pub view Shell(children: view()) in Layout {
  live me = await Server.account.me()

  task live { await Server.follow_changes() }

  <div class="shell">
    <header>
      <Brand/>
      if @me is some(me) {
        <Links is_chair={me.is_chair}/>
        <div class="row end">
          <a href="/account" aria-label="Your account" title={me.name}><Avatar name={me.name}/></a>
          <button class="ghost small" on.click={Server.sign_out("/")}>"Sign out"</button>
        </div>
      } else {
        <a class="button end" href="/proposals">"Sign in or join"</a>
      }
    </header>
    <main class="flow"><drafts.UnsavedDrafts/> children()</main>
  </div>
}

view Brand() {
  <a class="brand" href="/"><Icon name={icons.mic_vocal}/>"Missing Talks"</a>
}

view Links(is_chair: Bool) {
  <nav>
    <Link section="" href="/"><Icon name={icons.megaphone}/>"The call"</Link>
    <Link section="proposals" href="/proposals"><Icon name={icons.notebook_pen}/>"My talks"</Link>
    if is_chair {
      <Link section="review" href="/review"><Icon name={icons.inbox}/>"Review"</Link>
      <Link section="program" href="/program"><Icon name={icons.armchair}/>"Program"</Link>
      <Link section="setup" href="/setup"><Icon name={icons.sliders_horizontal}/>"Setup"</Link>
      <Link section="people" href="/people"><Icon name={icons.users}/>"People"</Link>
    }
  </nav>
}

view Link(section: Str, children: view(), ...a) {
  live is_current = (router.segments().first() else "") == section

  <a aria-current={if @is_current { "page" }} ...>
    children()
  </a>
}

// An input and its label. If what's typed is refused, Stet puts the reason after the label, inside
// the div.
pub view Field(label: Str, hint: Str = "", ...input) {
  <div><label>{label} <input .../></label><Hint hint={hint}/></div>
}

pub view LongField(label: Str, hint: Str = "", ...textarea) {
  <div><label>{label} <textarea ...></textarea></label><Hint hint={hint}/></div>
}

view Hint(hint: Str) {
  if not hint.is_empty() { <small class="muted hint">{hint}</small> }
}
