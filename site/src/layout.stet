// What goes around the screens.
import avatar { Avatar }
import icons { Icon }
import router
import widgets/dialog
import widgets/toasts
import ../../src/account
import ./sign_in { SignInAgain }

pub view Layout(children: view()) {
  <title>"Enough Left in the Bottle"</title>
  if Server.session_ended { <SignInAgain/> }

  // An invisible screen keeps its typing and its scroll position.
  <div class.signed-out={Server.session_ended}>children()</div>
  <dialog.ConfirmDialog/>
  <toasts.ToastList/>

  // The last title wins, and the screen's may be private.
  if Server.session_ended { <title>"Sign in again"</title> }
}

// Goes around the screens for someone who isn't signed in.
pub view Doorway(children: view()) in Layout { <Frame>children()</Frame> }

pub view Frame(children: view()) {
  <main class="doorway">
    <div class="doorway-words">
      <Icon name={icons.flask_conical}/>
      <h1>"Enough Left in the Bottle"</h1>
      <p>
        "Ask the laboratory for another test on water that it has kept, while that's still fresh enough and there's enough of it."
      </p>
    </div>
    <div class="stack">children()</div>
  </main>
}

// Goes around the screens that need an account.
pub view Shell(children: view()) in Layout {
  live me = await Server.account.me()

  task live { await Server.follow_changes() }

  // Samples get older even while nobody changes anything.
  task keep_up_with_the_clock {
    loop {
      await sleep(30s)
      Server.refresh()
    }
  }

  <div class="shell side">
    <header>
      <a class="brand" href="/"><Icon name={icons.flask_conical}/>"Enough Left"</a>
      <nav>
        <NavLink href="/"><Icon name={icons.inbox}/>"Desk"</NavLink>
        <NavLink href="/ask"><Icon name={icons.message_circle_question_mark}/>"Ask"</NavLink>
        <NavLink href="/requests"><Icon name={icons.clipboard_list}/>"Requests"</NavLink>
        if @me.is_in_lab {
          <NavLink href="/bottles"><Icon name={icons.milk}/>"Bottles"</NavLink>
          <NavLink href="/kinds"><Icon name={icons.tags}/>"Kinds"</NavLink>
          <NavLink href="/tests"><Icon name={icons.test_tubes}/>"Tests"</NavLink>
          <NavLink href="/points"><Icon name={icons.map_pin}/>"Points"</NavLink>
          <NavLink href="/people"><Icon name={icons.users}/>"People"</NavLink>
        }
      </nav>
      <div class="row me">
        <a href="/account" aria-label="Your account">
          <Avatar name={@me.name}/>
          <span class="wide-only">{@me.name}<small>{@me.role.name}</small></span>
        </a>
        <button class="ghost icon end" aria-label="Sign out" on.click={Server.sign_out("/")}>
          <Icon name={icons.log_out}/>
        </button>
      </div>
    </header>
    <main class="flow">children()</main>
  </div>
}

view NavLink(href: Href, children: view()) {
  live is_current = href.text() == "/{router.segments().first() else ""}"

  <a href={href} aria-current={if @is_current { "page" }}>
    children()
  </a>
}
