// What the screens share.
import avatar { Avatar }
import icons { Icon }
import router
import widgets/dialog
import widgets/toasts
import widgets/tooltips
import ../../src/account { Me }
import ./sign_in { SignInAgain }

// Goes around every screen.
pub view Layout(children: view()) {
  <title>"Before the Drum Overflows"</title>
  if Server.session_ended { <SignInAgain/> }

  // An invisible screen keeps its typing and its scroll position.
  <div class.signed-out={Server.session_ended}>
    children()
    <dialog.ConfirmDialog/>
    <toasts.ToastList/>
    <tooltips.Tooltips/>
  </div>

  // The last title wins, and the screen's may be private.
  if Server.session_ended { <title>"Sign in again"</title> }
}

// Goes around the screens that need no account.
pub view Doorway(children: view()) in Layout { <Masthead>children()</Masthead> }

// The error page is only given the outermost layout, so it draws this itself.
pub view Masthead(children: view()) {
  <main class="flow narrow doorway">
    <hgroup>
      <Icon name={icons.cylinder}/>
      <p class="app-name">"Before the Drum Overflows"</p>
      <p>"Used cooking oil, collected just in time."</p>
    </hgroup>
    children()
  </main>
}

// Goes around the screens of someone who is signed in.
pub view Shell(children: view()) in Layout {
  live me = await Server.account.me()

  task live { await Server.follow_changes() }

  <div class="shell side">
    <header>
      <a class="brand" href="/"><Icon name={icons.cylinder}/>"Before the Drum Overflows"</a>
      <nav><Sections me={@me}/></nav>
      <div class="row">
        <a class="row account-link" href="/account" aria-label="Your account">
          <Avatar name={@me.name}/>
          <span class="wide-only">{@me.name}</span>
        </a>
        <button class="ghost icon end" aria-label="Sign out" on.click={Server.sign_out("/")}>
          <Icon name={icons.log_out}/>
        </button>
      </div>
    </header>
    <main class="flow">children()</main>
  </div>
}

view Sections(me: Me) {
  if me.is_dispatcher {
    <SectionLink section="tomorrow"><Icon name={icons.list_ordered}/>"Next list"</SectionLink>
  }
  if me.is_crew {
    <SectionLink section="runs"><Icon name={icons.truck}/>"Runs"</SectionLink>
    <SectionLink section="drums"><Icon name={icons.cylinder}/>"Drums"</SectionLink>
    <SectionLink section="restaurants"><Icon name={icons.store}/>"Restaurants"</SectionLink>
  } else {
    <SectionLink section="my-drums"><Icon name={icons.cylinder}/>"Drums"</SectionLink>
    <SectionLink section="account"><Icon name={icons.user}/>"Account"</SectionLink>
  }
  if me.is_dispatcher {
    <SectionLink section="people"><Icon name={icons.users}/>"People"</SectionLink>
    <SectionLink section="settings"><Icon name={icons.settings}/>"Settings"</SectionLink>
  }
}

view SectionLink(section: Str, children: view()) {
  <a href="/{section}" aria-current={if router.segments().first() == section { "page" }}>
    children()
  </a>
}

// Each kind of person starts where their work is.
view Home() at "/" in Shell {
  live me = await Server.account.me()

  task go_to_work {
    router.replace(
      if @me.is_dispatcher { "/tomorrow" } else if @me.is_crew { "/runs" } else { "/my-drums" }
    )
  }
}

// An input and its label. If what's typed is refused, Stet puts the reason after the label, inside
// the div.
pub view Field(label: Str, hint: Str = "", ...input) {
  <div>
    <label>{label} <input .../></label>
    if not hint.is_empty() { <small class="hint">{hint}</small> }
  </div>
}

// A dialog for one form, which should end with `FormButtons`.
pub view FormDialog(title: Str, on.close, children: view()) {
  <dialog.Dialog class="form-dialog" aria-label={title} on.close={on.close()}>
    <h2>{title}</h2>
    children()
  </dialog.Dialog>
}

pub view FormButtons(accept: Str, on.cancel) {
  <footer>
    <button type="button" on.click={on.cancel()}>"Cancel"</button>
    <button class="primary">{accept}</button>
  </footer>
}
