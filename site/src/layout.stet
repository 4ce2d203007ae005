// The frames that go around the screens.
import avatar { Avatar }
import icons { Icon }
import locale
import messages
import router
import widgets/dialog
import widgets/toasts
import ../../src/account
import ./kinds { Picture }
import ./sign_in { SignInAgain }

// Goes around every screen.
pub view Layout(children: view()) {
  <title>{say(:app_name)}</title>
  if Server.session_ended { <SignInAgain/> }

  // An invisible screen keeps its typing and its scroll position.
  <div class.signed-out={Server.session_ended}>
    children()
    <dialog.ConfirmDialog/>
    <toasts.ToastList/>
  </div>

  // The last title wins, and the screen's may be private.
  if Server.session_ended { <title>{say(:app_name)}</title> }
}

// Goes around the screens that a visitor may use.
pub view Doorway(children: view()) in Layout { <main class="flow narrow">children()</main> }

// Goes around the screens that need an account.
pub view Shell(children: view()) in Layout {
  live me = await Server.account.me()

  // This shows what the other volunteers have recorded meanwhile.
  task live { await Server.follow_changes() }

  <div class="shell">
    <header>
      <a class="brand" href="/"><Picture kind={:wheelchair}/>{say(:app_name)}</a>
      <nav>
        <NavLink section="" icon={icons.sun} label={say(:today)}/>
        <NavLink section="waiting" icon={icons.list_ordered} label={say(:waiting)}/>
        <NavLink section="households" icon={icons.house} label={say(:households)}/>
        <NavLink section="equipment" icon={icons.warehouse} label={say(:equipment)}/>
        if @me.is_coordinator {
          <NavLink section="people" icon={icons.users} label={say(:volunteers)}/>
        }
      </nav>
      <div class="me row">
        <LanguageLink/>
        <a class="row" href="/account" aria-label={say(:account)}>
          <Avatar name={@me.name}/>
          <span class="wide-only">{@me.name}</span>
        </a>
      </div>
    </header>
    <main class="flow">children()</main>
  </div>
}

view NavLink(section: Str, icon: icons.Drawing, label: Str) {
  live is_current = (router.segments().first() else "") == section
  live address: Href = if section.is_empty() { "/" } else { "/{section}" }

  <a href={@address} aria-current={if @is_current { "page" }}>
    <Icon name={icon}/>{label}
  </a>
}

// This switches to the other language.
pub view LanguageLink() {
  if locale.language() == "th" {
    <a class="language" href="?lang=en" lang="en" aria-label="English">
      <Icon name={icons.globe}/>"EN"
    </a>
  } else {
    <a class="language" href="?lang=th" lang="th" aria-label="ไทย">
      <Icon name={icons.globe}/>"TH"
    </a>
  }
}

// An input and its label. If what's typed is refused, Stet puts the reason after the label, inside
// the div.
pub view Field(label: Str, ...input) {<div><label>{label} <input .../></label></div>}

// The optional note that goes in the diary with whatever a form records.
pub view NoteField(label: Str = "") {
  <div>
    <label>
      {if label.is_empty() { say(:note) } else { label }} <textarea name="note" rows="2"></textarea>
    </label>
  </div>
}

// A dialog for one form. The focus starts at its heading, so that a phone's keyboard doesn't cover
// the buttons.
pub view FormDialog(title: Str, on.close, children: view()) {
  <dialog.AlertDialog aria-label={title} on.close={on.close()}>
    <h2 tabindex="-1" autofocus>{title}</h2>
    children()
  </dialog.AlertDialog>
}

// The buttons at the end of a dialog's form.
pub view FormButtons(action: Str = "", on.cancel) {
  <footer>
    <button type="button" on.click={on.cancel()}>{say(:cancel)}</button>
    <button class="primary">
      {if action.is_empty() { say(:save) } else { action }}
    </button>
  </footer>
}

table Say    | text: Literal? {
  app_name   | `The lending book`
  today      | `Today`
  waiting    | `Waiting`
  households | `Households`
  equipment  | `Equipment`
  volunteers | `Volunteers`
  account    | `Your account`
  note       | `Note (optional)`
  cancel     | `Cancel`
  save       | `Save`
}

Say is translated
