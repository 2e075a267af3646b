// What the screens share.
import avatar { Avatar }
import icons { Icon }
import notices
import router
import widgets/dialog
import widgets/toasts
import widgets/tooltips
import ../../src/account
import ./dropping { FailedUndos }
import ./sign_in { SignInAgain }

// Goes around every screen, including those for visitors.
pub view Layout(children: view()) {
  <title>"Back Up the Finding"</title>
  if Server.session_ended { <SignInAgain/> }

  // An invisible screen keeps its typing and its scroll position.
  <div class.signed-out={Server.session_ended}>
    children()
    <dialog.ConfirmDialog/>
    <toasts.ToastList class.beside-notice={not notices.all.is_empty()}/>
    <tooltips.Tooltips/>
  </div>

  // The last title wins, and the screen's may be private.
  if Server.session_ended { <title>"Sign in again"</title> }
}

// Goes around a visitor's small form.
pub view Narrow(children: view()) in Layout { <main class="flow narrow">children()</main> }

// Goes around the screens that need an account.
pub view Shell(children: view()) in Layout {
  live me = await Server.account.me()
  live section = router.segments().first() else "cases"

  task live { await Server.follow_changes() }

  <div class="shell">
    <header>
      <a class="brand" href="/"><Icon name={icons.landmark}/>"Back Up the Finding"</a>
      <nav>
        <a href="/" aria-current={if @section == "cases" { "page" }}>
          <Icon name={icons.folder_open}/>
          "Cases"
        </a>
        if @me.is_lead {
          <a href="/people" aria-current={if @section == "people" { "page" }}>
            <Icon name={icons.users}/>
            "People"
          </a>
        }
        <a href="/account" aria-current={if @section == "account" { "page" }}>
          <Icon name={icons.circle_user}/>
          "Account"
        </a>
      </nav>
      <div class="row">
        <Avatar name={@me.name} class="wide-only"/>
        <span class="wide-only">{@me.name}</span>
        <button class="ghost small" on.click={Server.sign_out("/")}>"Sign out"</button>
      </div>
    </header>
    children()
    <FailedUndos/>
  </div>
}

// An input and its label. If what's typed is refused, Stet puts the reason after the label, inside
// the div.
pub view Field(label: Str, ...input) {<div><label>{label} <input .../></label></div>}

// The same for a longer text.
pub view TextArea(label: Str, ...textarea) {
  <div><label>{label} <textarea ...></textarea></label></div>
}

// A dialog that holds one form.
pub view FormDialog(title: Str, on.close, children: view()) {
  var has_typing = false

  // Escape is easy to press by mistake, which Cancel isn't.
  fn escape() {
    if not @has_typing
        or await dialog.confirm(
          "Discard what you've typed?",
          accept: "Discard it",
          decline: "Keep writing",
          is_destructive: true,
        ) {
      await on.close()
    }
  }

  <dialog.AlertDialog
    class="form-dialog"
    aria-label={title}
    on.input={@has_typing = true}
    on.close={await escape()}
  >
    <h2>{title}</h2>
    children()
  </dialog.AlertDialog>
}

// The buttons at the end of a dialog's form.
pub view FormButtons(save: Str, on.cancel) {
  <footer>
    <button type="button" on.click={on.cancel()}>"Cancel"</button>
    <button class="primary">{save}</button>
  </footer>
}
