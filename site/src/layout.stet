// What the screens share.
import avatar { Avatar }
import icons { Icon }
import router
import widgets/dialog
import widgets/menus
import widgets/toasts
import widgets/tooltips
import ../../src/account { Me }
import ../../src/checks
import ./person { Name }
import ./sign_in { SignInAgain, SignInButton }

// Goes around every screen.
pub view Layout(children: view()) {
  live me = await Server.account.me()

  task live { await Server.follow_changes() }

  <title>"The Twice Checked Directory"</title>
  if Server.session_ended { <SignInAgain/> }

  // An invisible screen keeps its typing and its scroll position.
  <div class="shell" class.signed-out={Server.session_ended}>
    <header>
      <a class="brand" href="/"><Icon name={icons.check_check}/>"Twice Checked"</a>
      if @me is some(me) {
        <Navigation is_keeper={me.is_keeper}/>
        <AccountMenu me={me}/>
      } else {
        <div class="row end"><SignInButton>"Join or sign in"</SignInButton></div>
      }
    </header>
    <main class="flow">children()</main>
    <dialog.ConfirmDialog/>
    <toasts.ToastList/>
    <tooltips.Tooltips/>
  </div>

  // The last title wins, and the screen's may be private.
  if Server.session_ended { <title>"Sign in again"</title> }
}

view Navigation(is_keeper: Bool) {
  live to_check = Server.checks.count()

  <nav>
    <NavLink to="/"><Icon name={icons.book_open}/>"Directory"</NavLink>
    <NavLink to="/checks">
      <Icon name={icons.list_checks}/>
      <span>
        "To check"
        if @to_check is some(count) and count > 0 { " " <span class="count">"{count}"</span> }
      </span>
    </NavLink>
    <NavLink to="/add"><Icon name={icons.plus}/>"Add a place"</NavLink>
    if is_keeper {
      <NavLink to="/desk"><Icon name={icons.stamp}/>"Keeper's desk"</NavLink>
    }
  </nav>
}

view NavLink(to: Href, children: view()) {
  live is_current = to == "/{router.segments().first() else ""}"

  <a href={to} aria-current={if @is_current { "page" }}>
    children()
  </a>
}

view AccountMenu(me: Me) {
  <div class="row account-menu">
    <menus.Menu aria-label="Your menu" class="ghost">
      view label() {
        <Avatar name={me.name}/><span class="wide-only"><Name name={me.name}/></span>
      }
      <menus.MenuLink href="/account">"Your account"</menus.MenuLink>
      if me.is_keeper { <menus.MenuLink href="/people">"People"</menus.MenuLink> }
      <menus.MenuItem on.click={Server.sign_out("/")}>"Sign out"</menus.MenuItem>
    </menus.Menu>
  </div>
}

// An input and its label. If what's typed is refused, Stet puts the reason after the label, inside
// the div.
pub view Input(label: Str, ...input) {<div><label>{label} <input .../></label></div>}

// For an address that's to get an account. With type="email", a browser would rewrite one that's
// outside ASCII, and the server couldn't then say why that's refused.
pub view NewEmailInput(label: Str, ...input) {
  <Input label={label} inputmode="email" autocapitalize="none" spellcheck="false" .../>
}
