// What the screens share.
import avatar { Avatar }
import icons { Drawing, Icon }
import router
import widgets/dialog
import widgets/toasts
import widgets/tooltips
import ../../src/account
import ./sign_in { SignInAgain }

// Goes around every screen, including the sign-in form.
pub view Layout(children: view()) {
  <title>"First Pick of the Shelves"</title>
  if Server.session_ended { <SignInAgain/> }

  // An invisible screen keeps its typing and its scroll position.
  <div class.signed-out={Server.session_ended}>children()</div>

  // The last title wins, and the screen's may be private.
  if Server.session_ended { <title>"Sign in again"</title> }
}

// Goes around the screens that a visitor can use.
pub view Plain(children: view()) in Layout { <main class="flow narrow">children()</main> }

// Goes around the screens that need an account.
pub view Shell(children: view()) in Layout {
  live me = await Server.account.me()

  task live { await Server.follow_changes() }

  <div class="shell side">
    <header>
      <a class="brand" href="/"><Icon name={icons.shopping_basket}/>"First Pick"</a>
      <nav>
        if @me.role is :coordinator {
          <NavLink section="pick" icon={icons.scale} label="The pick"/>
        }
        if @me.pantry is not none {
          <NavLink section="our-pantry" icon={icons.house} label="Our pantry"/>
        }

        // A coordinator's bar is full on a phone, and their pantry's page links there too.
        if @me.pantry is not none and @me.role is not :coordinator {
          <NavLink section="rank" icon={icons.list_ordered} label="Rank times"/>
        }
        if @me.role is not :member or @me.pantry is not none {
          <NavLink section="calendar" icon={icons.calendar_days} label="Calendar"/>
        }
        if @me.role is not :member {
          <NavLink section="visits" icon={icons.clipboard_check} label="Visits"/>
        }
        if @me.role is :coordinator {
          <NavLink section="pantries" icon={icons.store} label="Pantries"/>
          <NavLink section="times" icon={icons.clock} label="Times"/>
          <NavLink section="people" icon={icons.users} label="People"/>
        }
      </nav>
      <a class="row account" href="/account" aria-label="Your account">
        <Avatar name={@me.name}/>
        <span class="wide-only">{@me.name}</span>
      </a>
    </header>
    <main class="flow">children()</main>
  </div>
  <dialog.ConfirmDialog/>
  <toasts.ToastList class.on-the-left={router.segments().first() == "visits"}/>
  <tooltips.Tooltips/>
}

view NavLink(section: Str, icon: Drawing, label: Str) {
  <a href="/{section}" aria-current={if router.segments().first() == section { "page" }}>
    <Icon name={icon}/>
    {label}
  </a>
}

// An input and its label. If what's typed is refused, Stet puts the reason after the label, inside
// the div.
pub view Field(label: Str, ...input) {<div><label>{label} <input .../></label></div>}

// Takes the place of a list that has nothing in it.
pub view Empty(icon: Drawing, title: Str, children: view()) {
  <div class="empty">
    <Icon name={icon}/>
    <h2>{title}</h2>
    children()
  </div>
}

// Links to the day or the week on either side of the one that's shown.
pub view Stepper(unit: Str, previous: Href, next: Href, children: view()) {
  <div class="row stepper">
    <a class="button icon" href={previous} aria-label="Previous {unit}">
      <Icon name={icons.chevron_left}/>
    </a>
    children()
    <a class="button icon" href={next} aria-label="Next {unit}">
      <Icon name={icons.chevron_right}/>
    </a>
  </div>
}
