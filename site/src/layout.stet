// What the screens share.
import avatar { Avatar }
import icons { Icon }
import router
import widgets/dialog
import widgets/toasts
import widgets/tooltips
import ../../src/account
import ./sign_in { SignInAgain }

const app_name = "Cassava for Hard Ground"

// Goes around every screen.
pub view Layout(children: view()) {
  <title>{app_name}</title>
  if Server.session_ended { <SignInAgain/> }

  // An invisible screen keeps its typing and its scroll position.
  <div class.signed-out={Server.session_ended}>children()</div>

  // The last title wins, and the screen's may be private.
  if Server.session_ended { <title>"Sign in again"</title> }
}

// Goes around the screens that a visitor can reach.
pub view VisitorLayout(children: view()) in Layout { <Doorway>children()</Doorway> }

// The sign-in form draws this itself, since it takes the place of a screen in any layout.
pub view Doorway(children: view()) {
  <div class="doorway">
    <aside>
      <Icon name={icons.sprout}/>
      <p class="app-name">{app_name}</p>
      <p>
        "Pool the harvests of many farms, and see which varieties hold up on poor land and which need good land."
      </p>
    </aside>
    <main class="stack">children()</main>
  </div>
}

// Goes around the screens that need an account.
pub view Shell(children: view()) in Layout {
  live me = await Server.account.me()
  live section = router.segments().first() else if @me.is_breeder { "trials" } else { "farms" }

  // Shows other people's changes as they're made.
  task live { await Server.follow_changes() }

  <div class="shell">
    <header>
      <a class="brand" href="/"><Icon name={icons.sprout}/>"Hard Ground"</a>
      <nav>
        <NavLink
          href="/trials"
          icon={icons.chart_line}
          is_current={@section is "trials" | "new-trial"}
        >
          "Trials"
        </NavLink>
        <NavLink
          href="/farms"
          icon={icons.map_pin}
          is_current={@section == "farms" and (not @me.is_breeder or router.segments().size < 2)}
        >
          "My farms"
        </NavLink>
        if @me.is_breeder {
          <NavLink href="/people" icon={icons.users} is_current={@section == "people"}>
            "People"
          </NavLink>
        }
      </nav>
      <div class="row">
        <a class="account" href="/account" aria-label="Your account">
          <Avatar name={@me.name}/>
          <span class="wide-only">{@me.name}<small>{@me.role}</small></span>
        </a>
        <button class="ghost small" on.click={Server.sign_out("/")}>"Sign out"</button>
      </div>
    </header>
    <main class="flow">children()</main>
  </div>
  <dialog.ConfirmDialog/>
  <toasts.ToastList/>
  <tooltips.Tooltips delay={100ms}/>
}

view NavLink(icon: icons.Drawing, is_current: Bool, children: view(), ...a) {
  <a aria-current={if is_current { "page" }} ...>
    <Icon name={icon}/>children()
  </a>
}

// An input and its label. If what's typed is refused, Stet puts the reason after the label, inside
// the div.
pub view Field(label: Str, ...input) {<div><label>{label} <input .../></label></div>}
