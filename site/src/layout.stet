// What the screens share.
import avatar { Avatar }
import icons { Icon }
import router
import widgets/dialog
import widgets/menus
import widgets/toasts
import ../../src/account
import ./sign_in { SignInAgain, SignInButton }

// Goes around every screen.
pub view Layout(children: view()) {
  live me = await Server.account.me()

  task live { await Server.follow_changes() }

  <title>"Editions"</title>
  if Server.session_ended { <SignInAgain/> }

  // An invisible screen keeps its typing and its scroll position.
  <div class="shell" class.signed-out={Server.session_ended}>
    <header>
      <a class="brand" href="/"><Icon name={icons.swatch_book}/>"Editions"</a>
      <nav>
        <NavLink to="/"><Icon name={icons.compass}/>"Campaigns"</NavLink>
        if @me is not none {
          <NavLink to="/backing"><Icon name={icons.list_ordered}/>"Backing"</NavLink>
          <NavLink to="/creating"><Icon name={icons.pencil_ruler}/>"Creating"</NavLink>
        }
        <NavLink to="/how-it-works"><Icon name={icons.lightbulb}/>"How it works"</NavLink>
      </nav>
      <div class="row">
        if @me is some(me) {
          <AccountMenu me={me}/>
        } else {
          <SignInButton>"Sign in or join"</SignInButton>
        }
      </div>
    </header>
    children()
  </div>
  <dialog.ConfirmDialog/>
  <toasts.ToastList/>

  // The last title wins, and the screen's may be private.
  if Server.session_ended { <title>"Sign in again"</title> }
}

// Goes around a screen that's just a form or a short list.
pub view NarrowLayout(children: view()) in Layout { <main class="flow narrow">children()</main> }

view NavLink(to: Href, children: view()) {
  live is_here = "/{router.segments().join("/")}" == "{to}"

  <a href={to} aria-current={if @is_here { "page" }}>
    children()
  </a>
}

view AccountMenu(me: account.Me) {
  <menus.Menu class="ghost" aria-label="Account">
    view label() {
      <Avatar name={me.name}/>
      <span class="wide-only">{me.name}</span>
    }
    <menus.MenuLink href="/account">"Your account"</menus.MenuLink>
    if me.is_staff { <menus.MenuLink href="/people">"People"</menus.MenuLink> }
    <menus.MenuItem on.click={Server.sign_out("/")}>"Sign out"</menus.MenuItem>
  </menus.Menu>
}

// An input and its label. If what's typed is refused, Stet puts the reason after the label, inside
// the div.
pub view Field(label: Str, ...input) {<div><label>{label} <input .../></label></div>}
