// What the screens share.
import icons { Icon }
import router
import widgets/dialog
import widgets/toasts
import ../../src/account
import ./sign_in { SignInAgain }

// Goes around every screen.
pub view Layout(children: view()) {
  <title>"More Than One Guide"</title>
  if Server.session_ended { <SignInAgain/> }

  // An invisible screen keeps its typing and its scroll position.
  <div class.signed-out={Server.session_ended}>
    children()
    <toasts.ToastList/>
    <dialog.ConfirmDialog/>
  </div>

  // The last title wins, and the screen's may be private.
  if Server.session_ended { <title>"Sign in again"</title> }
}

// Goes around the screens that a visitor can use.
pub view Doorway(children: view()) in Layout { <main class="flow narrow">children()</main> }

// Goes around the screens that need an account.
pub view Shell(children: view()) in Layout {
  live me = await Server.account.me()

  task live { await Server.follow_changes() }

  <button class="skip" on.click={Window.focus("content")}>"Skip to the content"</button>
  <div class="shell">
    <header class="dark">
      <a class="brand" href="/"><Icon name={icons.footprints}/>"More Than One Guide"</a>
      <Navigation me={@me}/>
      <div class="row">
        <button class="ghost" on.click={Server.sign_out("/")}>"Sign out"</button>
      </div>
    </header>
    <main id="content" class="flow" tabindex="-1">
      if @me.waiting_count > 0 and not is_at("people") {
        <p class="notice waiting">
          <Icon name={icons.user_plus}/>
          <a href="/people">
            "{@me.waiting_count.with_noun("person is", "people are")} waiting to be let in"
          </a>
        </p>
      }
      children()
    </main>
  </div>
}

view Navigation(me: account.Me) {
  <nav aria-label="Main">
    <a href="/" aria-current={mark_if_at("")}>
      <Icon name={icons.route}/>if me.side is none { "Home" } else { "Runs" }
    </a>
    if me.is_let_in and me.side == :runner {
      <a href="/guides" aria-current={mark_if_at("guides")}>
        <Icon name={icons.heart_handshake}/>"Guides"
      </a>
    }
    if me.is_captain {
      <a href="/schedule" aria-current={mark_if_at("schedule")}>
        <Icon name={icons.calendar_days}/>"Schedule"
      </a>
      <a href="/cover" aria-current={mark_if_at("cover")}>
        <Icon name={icons.shield_check}/>"Cover"
      </a>
      <a href="/people" aria-current={mark_if_at("people")}><Icon name={icons.users}/>"People"</a>
    }
    <a href="/profile" aria-current={mark_if_at("profile")}><Icon name={icons.user}/>"Profile"</a>
  </nav>
}

fn is_at(section: Str) -> Bool { (router.segments().first() else "") == section }

fn mark_if_at(section: Str) -> Literal? {
  if is_at(section) { "page" } else { none }
}

// An input and its label. If what's typed is refused, Stet puts the reason after the label, inside
// the div.
pub view Field(label: Str, ...input) {<div><label>{label} <input .../></label></div>}

// A toast is how a screen reader hears that something has worked. It stays long enough to be found
// with a magnifier too.
pub fn announce(news: Str) { toasts.show(news, kind: :success, duration: 10s) }
