// The frames around the screens.
import avatar { Avatar }
import icons { Icon }
import router
import widgets/dialog
import widgets/menus
import widgets/toasts
import ../../share/contacts { Contact }
import ../../src/account { Me }
import ../../src/parish
import ../../src/records { ParishDetails }
import ./contact_links { ContactLinks }
import ./paper { Paper }
import ./reports { Reports }
import ./sign_in { SignInAgain }

view Layout(children: view()) {
  <title>"Whose Job Is It"</title>
  if Server.session_ended { <SignInAgain/> } else { <Paper/> }

  // An invisible screen keeps its typing and its scroll position.
  <div class.signed-out={Server.session_ended}>children()</div>
  <div class="no-print"><dialog.ConfirmDialog/></div>
  <toasts.ToastList/>

  // The last title wins, and the screen's may be private.
  if Server.session_ended { <title>"Sign in again"</title> }
}

// Goes around the screens that have to be drawn even when the server refuses or can't be reached.
pub view Doorstep(children: view()) in Layout {
  <div class="shell">
    <header><Brand/></header>
    <main class="flow narrow">children()</main>
  </div>
}

pub view Shell(children: view()) in Layout {
  live me = await Server.account.me()
  live parish = await Server.parish.details()

  task live { await Server.follow_changes() }

  <div class="shell">
    <header>
      <Brand/>
      if @me is some(me) {
        <CouncilNav is_clerk={me.role is :clerk}/>
        <AccountMenu me={me}/>
      } else {
        <a class="button ghost end" href="/desk">"Council sign-in"</a>
      }
    </header>
    <main class="flow">
      if @me is not none { <Reports/> }
      children()
      // The council only needs this on what it prints for the noticeboard.
      <div class.print-only={@me is not none}><Colophon parish={@parish}/></div>
    </main>
  </div>
}

view Brand() {
  <a class="brand" href="/"><Icon name={icons.signpost}/>"Whose Job Is It"</a>
}

view CouncilNav(is_clerk: Bool) {
  live section = router.segments().first() else ""

  <nav>
    <a href="/" aria-current={if @section is "" | "things" { "page" }}>
      <Icon name={icons.book_open}/>"Directory"
    </a>
    <a href="/desk" aria-current={if @section == "desk" { "page" }}>
      <Icon name={icons.inbox}/>"Desk"
    </a>
    <a href="/bodies" aria-current={if @section == "bodies" { "page" }}>
      <Icon name={icons.landmark}/>"Bodies"
    </a>
    if is_clerk {
      <a href="/people" aria-current={if @section == "people" { "page" }}>
        <Icon name={icons.users}/>"People"
      </a>
      <a href="/parish" aria-current={if @section == "parish" { "page" }}>
        <Icon name={icons.church}/>"Parish"
      </a>
    }
  </nav>
}

view AccountMenu(me: Me) {
  <menus.Menu class="ghost end" aria-label="Account menu">
    view label() {
      <Avatar name={me.name}/> <span class="wide-only">{me.name}</span>
    }
    <menus.MenuLink href="/account">"Your account"</menus.MenuLink>
    <menus.MenuItem on.click={Server.sign_out("/")}>"Sign out"</menus.MenuItem>
  </menus.Menu>
}

view Colophon(parish: ParishDetails) {
  <footer class="colophon">
    <p>
      if not parish.name.is_blank() { "Kept by {parish.name.trim()} Parish Council. " }
      "If something is missing, wrong or has no contact yet, tell the parish clerk. In an emergency, call 999."
    </p>
    <ContactLinks contact={Contact { phone: parish.phone, email: parish.email }}/>
  </footer>
}
