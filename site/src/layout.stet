// What the screens share.
import avatar { Avatar }
import drafts
import icons { Icon }
import router
import widgets/dialog
import widgets/menus
import widgets/toasts
import ../../src/account
import ../../src/callbacks
import ./sign_in { SignInAgain }

// Goes around every screen.
pub view Layout(children: view()) {
  <title>"What Would Fill This Apartment"</title>
  if Server.session_ended { <SignInAgain/> }

  // An invisible screen keeps its typing and its scroll position.
  <div class.signed-out={Server.session_ended}>children()</div>
  <dialog.ConfirmDialog/>
  <toasts.ToastList/>

  // The last title wins, and the screen's may be private.
  if Server.session_ended { <title>"Sign in again"</title> }
}

// Goes around the screens that need no account.
pub view Narrow(children: view()) in Layout { <main class="flow narrow">children()</main> }

// Goes around the screens that need an account.
pub view Shell(children: view()) in Layout {
  live name = await Server.account.my_name()
  live is_agent = await Server.account.is_agent()
  live to_call = await Server.callbacks.count()
  live section = router.segments().first() else "apartments"

  task live { await Server.follow_changes() }

  <div class="shell">
    <header>
      <a class="brand" href="/"><Icon name={icons.door_open}/>"What Would Fill This Apartment"</a>
      <nav>
        <a href="/" aria-current={if @section == "apartments" { "page" }}>
          <Icon name={icons.building}/>"Apartments"
        </a>
        if @is_agent {
          <a href="/callbacks" aria-current={if @section == "callbacks" { "page" }}>
            <Icon name={icons.phone}/>
            <span>
              "Callbacks " if @to_call > 0 { <span class="badge primary">"{@to_call}"</span> }
            </span>
          </a>
          <a href="/people" aria-current={if @section == "people" { "page" }}>
            <Icon name={icons.users}/>"People"
          </a>
        }
      </nav>
      <div class="row"><AccountMenu name={@name}/></div>
    </header>
    <main class="flow">
      children()
      <drafts.UnsavedDrafts/>
    </main>
  </div>
}

view AccountMenu(name: Str) {
  <menus.Menu class="ghost" aria-label="Account menu">
    view label() {
      <Avatar name={name}/><span class="wide-only">{name}</span>
    }
    <menus.MenuLink href="/account">"Your account"</menus.MenuLink>
    <menus.MenuItem on.click={Server.sign_out("/")}>"Sign out"</menus.MenuItem>
  </menus.Menu>
}

// This goes under an apartment's address, to tell it from the others there.
pub view Description(text: Str) {
  if not text.is_blank() { <span class="description">{text}</span> }
}

// An input and its label. If what's typed is refused, Stet puts the reason after the label, inside
// the div.
pub view Field(label: Str, ...input) {<div><label>{label} <input .../></label></div>}

// The same, for an amount in dollars. `unit` follows it, as in "a month".
pub view DollarField(label: Str, unit: Str, ...input) {
  <div>
    <label>
      {label}
      <span class="input dollar-field">
        <span class="muted">"$"</span>
        <input aria-label={label} inputmode="numeric" autocomplete="off" .../>
        <span class="muted">{unit}</span>
      </span>
    </label>
  </div>
}

pub view RentField(label: Str, ...DollarField) {
  <DollarField label={label} unit="a month" required .../>
}
