// What the screens share.
import avatar { Avatar }
import icons { Icon }
import router
import widgets/dialog
import widgets/toasts
import widgets/tooltips
import ../../src/account
import ./sign_in { SignInAgain }

// Goes around every screen.
pub view Layout(children: view()) {
  <title>"Cold store lanes"</title>
  if Server.session_ended { <SignInAgain/> }

  // An invisible screen keeps its typing and its scroll position.
  <div class.signed-out={Server.session_ended}>children()</div>
  <dialog.ConfirmDialog/>
  <toasts.ToastList/>
  <tooltips.Tooltips/>

  // The last title wins, and the screen's may be private.
  if Server.session_ended { <title>"Sign in again"</title> }
}

// Goes around the screens that need no account.
pub view SignedOut(children: view()) in Layout { <Entrance>children()</Entrance> }

pub view Entrance(children: view()) {
  <main class="flow entrance">
    <hgroup>
      <Icon name={icons.flower_2}/>
      <h1>"Cold store lanes"</h1>
      <p>"See whose trolleys will be trapped, before the truck comes."</p>
    </hgroup>
    children()
  </main>
}

// Goes around the screens that need an account, and keeps them up to date with others' changes.
pub view Shell(children: view()) in Layout {
  live name = await Server.account.my_name()
  live is_manager = await Server.account.is_staff()

  task live { await Server.follow_changes() }

  <div class="shell">
    <header>
      <a class="brand" href="/"><Icon name={icons.flower_2}/>"Cold store"</a>
      <nav>
        <NavLink to="/"><Icon name={icons.warehouse}/>"Floor"</NavLink>
        <NavLink to="/trucks"><Icon name={icons.truck}/>"Trucks"</NavLink>
        <NavLink to="/loads"><Icon name={icons.list}/>"Loads"</NavLink>
        <NavLink to="/lanes"><Icon name={icons.ruler}/>"Lanes"</NavLink>
        if @is_manager {
          <NavLink to="/people"><Icon name={icons.users}/>"People"</NavLink>
        }
      </nav>
      <div class="row">
        <a class="account-link" href="/account" aria-label="Your account">
          <Avatar name={@name}/><span class="wide-only">{@name}</span>
        </a>
        <button class="ghost" on.click={Server.sign_out("/")}>"Sign out"</button>
      </div>
    </header>
    <main class="flow">children()</main>
  </div>
}

view NavLink(to: Href, children: view()) {
  live is_current = "{to}" == "/{router.segments().first() else ""}"

  <a href={to} aria-current={if @is_current { "page" }}>
    children()
  </a>
}

// An input and its label. If what's typed is refused, Stet puts the reason after the label, inside
// the div.
pub view Field(label: Str, ...input) {<div><label>{label} <input .../></label></div>}
