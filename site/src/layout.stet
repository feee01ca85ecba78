// What the screens share.
import avatar { Avatar }
import drafts
import icons { Icon }
import router
import widgets/dialog
import widgets/toasts
import widgets/tooltips
import ../../src/account
import ./sign_in { SignInAgain }

// Goes around every screen.
pub view Layout(children: view()) {
  <title>"Bijuli Desk"</title>
  if Server.session_ended { <SignInAgain/> }

  // An invisible screen keeps its typing and its scroll position.
  <div class.signed-out={Server.session_ended}>children()</div>
  <dialog.ConfirmDialog/>
  <toasts.ToastList/>
  <tooltips.Tooltips delay={50ms}/>

  // The last title wins, and the screen's may be private.
  if Server.session_ended { <title>"Sign in again"</title> }
}

// Goes around the screens that need no account.
pub view Plain(children: view()) in Layout { <main class="flow narrow">children()</main> }

// Goes around the screens that need an account.
pub view Shell(children: view()) in Layout {
  live name = await Server.account.my_name()
  live is_operator = await Server.account.is_operator()

  task live { await Server.follow_changes() }

  <div class="shell side">
    <header>
      <a class="brand" href="/"><Icon name={icons.zap}/>"Bijuli Desk"</a>
      <nav>
        <NavLink href="/" section="" icon={icons.gauge} label="Overview"/>
        if @is_operator {
          <NavLink href="/desk" section="desk" icon={icons.inbox} label="Desk"/>
        }
        <NavLink href="/requests" section="requests" icon={icons.plug} label="My requests"/>
        <NavLink href="/line" section="line" icon={icons.utility_pole} label="Line"/>
        if @is_operator {
          <NavLink href="/people" section="people" icon={icons.users} label="People"/>
        }
      </nav>
      <div class="row account">
        <a href="/account" aria-label="Your account"><Avatar name={@name}/><span>{@name}</span></a>
        <button class="ghost small" on.click={Server.sign_out("/")}>"Sign out"</button>
      </div>
    </header>
    <main class="flow">
      <drafts.UnsavedDrafts/>
      children()
    </main>
  </div>
}

// `section` is the first part of the addresses that this link stands for.
view NavLink(href: Href, section: Str, icon: icons.Drawing, label: Str) {
  live is_current = (router.segments().first() else "") == section

  <a href={href} aria-current={if @is_current { "page" }}>
    <Icon name={icon}/>{label}
  </a>
}

// An input and its label. If what's typed is refused, Stet puts the reason after the label, inside
// the div.
pub view Field(label: Str, ...input) {<div><label>{label} <input .../></label></div>}
