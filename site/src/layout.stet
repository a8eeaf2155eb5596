// What the screens share.
import avatar { Avatar }
import icons { Icon }
import router
import widgets/dialog
import widgets/menus
import widgets/toasts
import widgets/tooltips
import ../../src/account
import ../../src/tag_notices
import ./sign_in { SignInAgain }
import ./tag_notice_list { TagNoticeList }

// Goes around every screen, including those for visitors.
pub view Layout(children: view()) {
  <title>"Dry Enough to Join"</title>
  if Server.session_ended { <SignInAgain/> }

  // An invisible screen keeps its typing and its scroll position.
  <div class.signed-out={Server.session_ended}>
    children()
    <dialog.ConfirmDialog/>
    <toasts.ToastList/>
    <tooltips.Tooltips/>
  </div>

  // The last title wins, and the screen's may be private.
  if Server.session_ended { <title>"Sign in again"</title> }
}

// Goes around the screens that need an account.
pub view Shell(children: view()) in Layout {
  live me = await Server.account.me()
  live notices = await Server.tag_notices.list()

  task live { await Server.follow_changes() }

  <div class="shell">
    <header>
      <a class="brand" href="/"><Icon name={icons.axe}/>"Dry Enough to Join"</a>
      <nav>
        <NavLink section=""><Icon name={icons.scale}/>"Today"</NavLink>
        <NavLink section="bundles"><Icon name={icons.layers}/>"Rack"</NavLink>
        <NavLink section="chairs"><Icon name={icons.rocking_chair}/>"Chairs"</NavLink>
        if @me.is_chairmaker {
          <NavLink section="people"><Icon name={icons.users}/>"People"</NavLink>
          <NavLink section="settings"><Icon name={icons.sliders_horizontal}/>"Settings"</NavLink>
        }
      </nav>
      <div class="row"><AccountMenu name={@me.name}/></div>
    </header>
    <main class="flow"><TagNoticeList notices={@notices}/> children()</main>
  </div>
}

view NavLink(section: Str, children: view()) {
  is_current = (router.segments().first() else "") == section

  <a
    href={if section.is_empty() { "/" } else { "/{section}" }}
    aria-current={if is_current { "page" }}
  >
    children()
  </a>
}

view AccountMenu(name: Str) {
  <menus.Menu aria-label="Account menu" class="ghost">
    view label() {
      <Avatar name={name}/>
      <span class="wide-only">{name}</span>
    }
    <menus.MenuLink href="/account">"Your account"</menus.MenuLink>
    <menus.MenuItem on.click={Server.sign_out("/")}>"Sign out"</menus.MenuItem>
  </menus.Menu>
}

// Frames a screen that a visitor may see.
pub view Porch(children: view()) { <main class="flow narrow porch">children()</main> }

// An input and its label. If what's typed is refused, Stet puts the reason after the label, inside
// the div.
pub view Field(label: Str, ...input) {<div><label>{label} <input .../></label></div>}
