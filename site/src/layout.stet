// The frame that goes around the screens.
import avatar { Avatar }
import icons { Icon }
import router
import widgets/menus
import widgets/toasts
import ../../src/account
import ../../src/queue
import ./sign_in { SignInAgain }

// Goes around every screen, including the sign-in form.
pub view Layout(children: view()) {
  <title>"Balanced Compost"</title>
  if Server.session_ended { <SignInAgain/> }

  // An invisible screen keeps its typing and its scroll position.
  <div class.signed-out={Server.session_ended}>children()</div>
  <toasts.ToastList/>

  // The last title wins, and the screen's may be private.
  if Server.session_ended { <title>"Sign in again"</title> }
}

// Goes around the screens that a visitor may open.
pub view Doorway(children: view()) in Layout {
  <main class="flow narrow">children()</main>
}

// Goes around the screens that need an account.
pub view Shell(children: view()) in Layout {
  live name = await Server.account.my_name()
  live is_manager = await Server.account.is_manager()

  task live { await Server.follow_changes() }

  <div class="shell">
    <header>
      <a class="brand" href="/"><Icon name={icons.sprout}/>"Balanced Compost"</a>
      <nav>
        <a href="/" aria-current={current("") else current("piles")}>
          <Icon name={icons.mountain}/>"Yard"
        </a>
        if @is_manager {
          <a href="/queue" aria-current={current("queue")}>
            <Icon name={icons.inbox}/>"Queue"<QueueSize/>
          </a>
          <a href="/gate" aria-current={current("gate")}><Icon name={icons.scale}/>"Gate"</a>
        }
        <a href="/loads" aria-current={current("loads")}><Icon name={icons.truck}/>"My loads"</a>
        <a href="/book" aria-current={current("book")}><Icon name={icons.book_open}/>"Book"</a>
        <a href="/materials" aria-current={current("materials")}>
          <Icon name={icons.leaf}/>"Materials"
        </a>
      </nav>
      <div class="row"><AccountMenu name={@name} is_manager={@is_manager}/></div>
    </header>
    <main class="flow">children()</main>
  </div>
}

fn current(section: Str) -> Literal? {
  if (router.segments().first() else "") == section { "page" } else { none }
}

view QueueSize() {
  live size = Server.queue.size()

  if @size is some(size) and size > 0 { <span class="badge primary">"{size}"</span> }
}

view AccountMenu(name: Str, is_manager: Bool) {
  <menus.Menu class="ghost" aria-label="Account">
    view label() {
      <Avatar name={name}/>
      <span class="wide-only account-name">{name}</span>
    }
    if is_manager { <menus.MenuLink href="/people">"People"</menus.MenuLink> }
    <menus.MenuLink href="/account">"Your account"</menus.MenuLink>
    <menus.MenuItem on.click={Server.sign_out("/")}>"Sign out"</menus.MenuItem>
  </menus.Menu>
}

// An input and its label. If what's typed is refused, Stet puts the reason after the label, inside
// the div.
pub view Field(label: Str, ...input) {<div><label>{label} <input .../></label></div>}

// The buttons at the end of a form that's in a dialog.
pub view DialogButtons(accept: Str, on.close) {
  <footer>
    <button type="button" on.click={on.close()}>"Cancel"</button>
    <button class="primary">{accept}</button>
  </footer>
}
