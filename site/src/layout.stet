// What the screens share.
import avatar { Avatar }
import icons { Icon }
import router
import time
import widgets/dialog
import widgets/toasts
import ../../share/days
import ../../share/days { Day }
import ../../src/access { Action }
import ../../src/account
import ./sign_in { SignInAgain }

// Goes around every screen, including the sign-in form.
pub view Layout(children: view()) {
  <title>"Repaving"</title>
  if Server.session_ended { <SignInAgain/> }

  // An invisible screen keeps its typing and its scroll position.
  <div class.signed-out={Server.session_ended}>children()</div>
  <dialog.ConfirmDialog/>
  <toasts.ToastList/>

  // The last title wins, and the screen's may be private.
  if Server.session_ended { <title>"Sign in again"</title> }
}

// Goes around the screens for people who are signed in.
pub view Shell(children: view()) in Layout {
  live me = await Server.account.me()

  // Shows what other people have done meanwhile.
  task live { await Server.follow_changes() }

  <div class="shell">
    <header>
      <a class="brand" href="/"><Icon name={icons.traffic_cone}/>"Repaving"</a>
      if @me.may.has(:look_around) { <Navigation may={@me.may}/> }
      <div class="row">
        <a class="account" href="/account" aria-label="Your account">
          <Avatar name={@me.name}/>
          <span class="wide-only">{@me.name}</span>
        </a>
        <SignOut/>
      </div>
    </header>
    children()
  </div>
}

view Navigation(may: [Action]) {
  <nav>
    <a
      href="/"
      aria-current={
        current("") else current("closures") else current("whats-left") else current("rain-delay")
      }
    >
      <Icon name={icons.calendar_range}/>
      "Schedule"
    </a>
    if may.has(:keep_household) {
      <a href="/cars" aria-current={current("cars") else current("household")}>
        <Icon name={icons.car_front}/>
        "Your cars"
      </a>
    }
    <a href="/streets" aria-current={current("streets") else current("settings")}>
      <Icon name={icons.map}/>
      "Streets"
    </a>
    if may.has(:oversee) {
      <a href="/households" aria-current={current("households") else current("riders")}>
        <Icon name={icons.house}/>"Households"
      </a>
      <a href="/people" aria-current={current("people")}><Icon name={icons.users}/>"People"</a>
    }
  </nav>
}

// Marks the link to the part of the app that's open.
fn current(segment: Str) -> Literal? {
  if (router.segments().first() else "") == segment { "page" } else { none }
}

// Goes around a screen that has no navigation, such as the sign-in form.
pub view Doorstep(children: view()) {
  <main class="doorstep">
    <hgroup>
      <Icon name={icons.traffic_cone}/>
      <h1>"Repaving without stranding anyone"</h1>
      <p>"See when your street is cut off, and where your cars can go until it's open again."</p>
    </hgroup>
    <div class="card stack">children()</div>
  </main>
}

// This waits for unfinished saves itself, and holds even if the tab is closed meanwhile.
pub view SignOut() {
  <button class="ghost" on.click={Server.sign_out("/")}>"Sign out"</button>
}

// An input and its label. If what's typed is refused, Stet puts the reason after the label, inside
// the div.
pub view Field(label: Str, hint: Str = "", ...input) {
  <div class="field">
    <label>{label} <input .../></label>
    if not hint.is_empty() { <small class="muted">{hint}</small> }
  </div>
}

// Chooses the day that a list is for. A date that's only partly typed is ignored.
pub view DayField(day: Day, on.choose: time.Date) {
  var typed: time.Date? = days.date(day)

  <div class="row no-print">
    <label>
      "Day"
      <input
        type="date"
        value={edit @typed}
        on.change={if @typed is some(date) { on.choose(date) }}
      />
    </label>
  </div>
}
