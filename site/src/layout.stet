// What the screens share.
import avatar { Avatar }
import icons { Icon }
import router
import widgets/dialog
import widgets/toasts
import ../../src/account
import ./sign_in { SignInAgain }

// Goes around every screen.
pub view Layout(children: view()) {
  <title>"Finding Our Branch"</title>
  if Server.session_ended { <SignInAgain/> }

  // An invisible screen keeps its typing and its scroll position.
  <div class.signed-out={Server.session_ended}>children()</div>
  <dialog.ConfirmDialog/>
  <toasts.ToastList/>

  // The last title wins, and the screen's may be private.
  if Server.session_ended { <title>"Sign in again"</title> }
}

// Goes around the screens that a visitor can use.
pub view PlainPage(children: view()) in Layout { <main class="flow narrow">children()</main> }

// Goes around the screens that need an account.
pub view Shell(children: view()) in Layout {
  live name = await Server.account.my_name()
  live is_registrar = await Server.account.is_registrar()

  task live { await Server.follow_changes() }

  <div class="shell">
    <header>
      <a class="brand" href="/"><Icon name={icons.network}/>"Finding Our Branch"</a>
      <nav>
        if @is_registrar {
          <a href="/desk" aria-current={current("desk")}><Icon name={icons.inbox}/>"Desk"</a>
          <a href="/register" aria-current={current("register")}>
            <Icon name={icons.book_open}/>"Register"
          </a>
          <a href="/people" aria-current={current("people")}>
            <Icon name={icons.users}/>"Accounts"
          </a>
        }
        <a href="/inquiries" aria-current={current("inquiries")}>
          <Icon name={icons.scroll_text}/>
          "My inquiries"
        </a>
      </nav>
      <div class="row">
        <a class="account row" href="/account" aria-label="Your account">
          <Avatar name={@name}/>
          <span class="wide-only">{@name}</span>
        </a>
        // This waits for unfinished saves itself, and holds even if the tab is closed meanwhile.
        <button class="ghost small" on.click={Server.sign_out("/")}>"Sign out"</button>
      </div>
    </header>
    <main class="flow">children()</main>
  </div>
}

fn current(section: Str) -> Literal? {
  if router.segments().first() == section { "page" } else { none }
}

// An input and its label. If what's typed is refused, Stet puts the reason after the label, inside
// the div.
pub view Field(label: Str, ...input) {<div><label>{label} <input .../></label></div>}
