// What the screens share.
import avatar { Avatar }
import icons { Icon }
import router
import widgets/dialog
import widgets/toasts
import widgets/tooltips
import ../../src/account
import ./sign_in { SignInAgain }

// Goes around every screen, including the sign-in form.
pub view Layout(children: view()) {
  <title>"Brigade Debrief"</title>
  if Server.session_ended { <SignInAgain/> }

  // An invisible screen keeps its typing and its scroll position.
  <div class.signed-out={Server.session_ended}>children()</div>
  <dialog.ConfirmDialog/>
  <toasts.ToastList class="toasts"/>
  <tooltips.Tooltips/>

  // The last title wins, and the screen's may be private.
  if Server.session_ended { <title>"Sign in again"</title> }
}

// Goes around the screens that are for members.
pub view Shell(children: view()) in Layout {
  live name = await Server.account.my_name()
  live is_facilitator = await Server.account.is_facilitator()
  live section = router.segments().first() else "debriefs"

  task live { await Server.follow_changes() }

  <div class="shell">
    <header class="dark">
      <a class="brand" href="/"><Icon name={icons.flame}/>"Brigade Debrief"</a>
      <nav>
        <a href="/" aria-current={if @section == "debriefs" { "page" }}>
          <Icon name={icons.list_ordered}/>"Debriefs"
        </a>
        if @is_facilitator {
          <a href="/people" aria-current={if @section == "people" { "page" }}>
            <Icon name={icons.users}/>"Brigade"
          </a>
        }
        <a href="/guide" aria-current={if @section == "guide" { "page" }}>
          <Icon name={icons.book_open}/>"How it works"
        </a>
        <a href="/settings" aria-current={if @section == "settings" { "page" }}>
          <Icon name={icons.settings}/>"Settings"
        </a>
      </nav>
      <div class="row">
        <Avatar name={@name}/>
        <span class="wide-only">{@name}</span>
        <button class="ghost small" on.click={Server.sign_out("/")}>"Sign out"</button>
      </div>
    </header>
    <main class="flow">children()</main>
  </div>
}

// An input and its label. If what's typed is refused, Stet puts the reason after the label, inside
// the div.
pub view Field(label: Str, ...input) {<div><label>{label} <input .../></label></div>}
