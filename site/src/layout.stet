// The frames that go around the screens.
import avatar { Avatar }
import icons { Icon }
import router
import widgets/dialog
import widgets/toasts
import ../../src/account
import ./sign_in { SignInAgain }

// Goes around every screen.
pub view Layout(children: view()) {
  <title>"Yarn Color Approval"</title>
  if Server.session_ended { <SignInAgain/> }

  // An invisible screen keeps its typing and its scroll position.
  <div class.signed-out={Server.session_ended}>children()</div>

  <dialog.ConfirmDialog/>
  <toasts.ToastList/>

  // The last title wins, and the screen's may be private.
  if Server.session_ended { <title>"Sign in again"</title> }
}

// Goes around the screens that need an account.
pub view Shell(children: view()) in Layout {
  live me = await Server.account.me()
  live section = router.segments().first() else "styles"

  task live { await Server.follow_changes() }

  <div class="shell">
    <header>
      <a class="brand" href="/"><Icon name={icons.swatch_book}/>"Yarn Color Approval"</a>
      // On a phone, a bar with one link isn't worth its room.
      <nav class.wide-only={not @me.allowed.has(:manage_people)}>
        <a href="/" aria-current={if @section == "styles" { "page" }}>
          <Icon name={icons.shirt}/>
          "Styles"
        </a>
        if @me.allowed.has(:manage_people) {
          <a href="/people" aria-current={if @section == "people" { "page" }}>
            <Icon name={icons.users}/>
            "People"
          </a>
        }
      </nav>
      <div class="row screen-only">
        <a class="me" href="/account" aria-label="Your account">
          <Avatar name={@me.name}/>
          <span class="wide-only">{@me.name}<small>{@me.title}</small></span>
        </a>
        <button class="ghost icon" aria-label="Sign out" on.click={Server.sign_out("/")}>
          <Icon name={icons.log_out}/>
        </button>
      </div>
    </header>
    <main class="flow">children()</main>
  </div>
}

// Goes around the screens that a visitor can use.
pub view SignedOut(children: view()) in Layout { <Doorway>children()</Doorway> }

const yarn_colors: [Literal] = ["#1f7478", "#27609e", "#563048", "#a85330", "#cf9f2c", "#d3c4b0"]

// A plain page that says what the app is.
pub view Doorway(children: view()) {
  <main class="doorway">
    <div class="doorway-brand">
      <div class="color-card">
        for color in yarn_colors { <span style.background-color={color}></span> }
      </div>
      <strong>"Yarn Color Approval"</strong>
      <p>"Every part of the sweater, matched under every light."</p>
    </div>
    <div class="stack">children()</div>
  </main>
}

// An input and its label. If what's typed is refused, Stet puts the reason after the label, inside
// the div.
pub view Field(label: Str, ...input) {<div><label>{label} <input .../></label></div>}
