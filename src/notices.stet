// The emails that tell a pantry's people their time, when a week is published or someone else
// changes their booking or calls it off, and that tell a waiting pantry of a place that's free at
// short notice.
import error
import json { Json }
import locale
import logging
import messages
import smtp
import server/backend { Tx }
import server/jobs
import server/mail
import server/rules
import ../share/slots { Monday, Slot, week_of }
import ./account_mail
import ./mail_settings { Mailer }
import ./state { database, State }
import ./waiting

// What a pantry's people are told. Its own time isn't in here, but is looked up at each try, so a
// mail that's held up is still right.
type News = own_time | free_place(Slot) | called_off(Closing)

News is Json

// The time that was called off. The reason is kept here, since reopening the day forgets it.
data Closing { slot: Slot, reason: Text }

Closing is Json

data Notice { user_id: Text, pantry_id: Text, monday: Monday, news: News }

Notice is Json {
  is_saved = true
  version = 2

  fn upgrade(take saved: NoticeV1) -> Notice {
    news: News = match (saved.closing, saved.freed) {
      (some(closing), _) => :called_off(closing)
      (none, some(slot)) => :free_place(slot)
      (none, none) => :own_time
    }

    Notice { user_id: saved.user_id, pantry_id: saved.pantry_id, monday: saved.monday, news }
  }
}

// This is a Notice as earlier releases queued it. They never gave one both of its last two fields.
data NoticeV1 {
  user_id: Text,
  pantry_id: Text,
  monday: Monday,
  freed: Slot? = none,
  closing: Closing? = none,
}

NoticeV1 is Json

data Notices {}

Notices is jobs.Queue {
  name = "collection_notices"
  Value = Notice
}

pub fn tell_pantry(db: State, edit tx: Tx, pantry_id: Str, monday: Monday) {
  tell_people(db, edit tx, pantry_id, monday, :own_time)
}

pub fn tell_of_free_place(db: State, edit tx: Tx, pantry_id: Str, monday: Monday, slot: Slot) {
  tell_people(db, edit tx, pantry_id, monday, :free_place(slot))
}

pub fn tell_of_closing(
  db: State,
  edit tx: Tx,
  pantry_id: Str,
  monday: Monday,
  slot: Slot,
  reason: Str,
) {
  tell_people(db, edit tx, pantry_id, monday, :called_off(Closing { slot, reason }))
}

fn tell_people(db: State, edit tx: Tx, pantry_id: Str, monday: Monday, news: News) {
  for (user_id, own_pantry) in db.memberships.all().to_list() {
    if own_pantry == pantry_id {
      Notices {}.add(edit tx, pantry_id, Notice { user_id, pantry_id, monday, news })
    }
  }
}

// ## Sending

// Runs until the server stops. `account_mail.send_links` logs what's wrong with the settings.
pub fn send_all() {
  (mailer, site_url) = account_mail.read_settings() catch _ { return }

  retry_given_up() catch e {
    logging.warn("mail that was given up can't be tried again: {e}")
  }

  // It's `still_applies` that drops a mail, once its week is over.
  options = jobs.Options { give_up: :not_ever }

  // allow(mass-assignment): only the server adds these jobs.
  Notices {}.run_calls(database, :one_peer, job => send(mailer, site_url, job.value), options)
}

// An older release may have given up on a mail whose week isn't over.
fn retry_given_up() {
  if database.jobs().count_given_up(Notices {}) == 0 { return }
  database.change(rules.no_caller(), (_, tx) => Notices {}.retry_all_now(edit tx))
}

fn send(mailer: Mailer, site_url: Href, notice: Notice) {
  db = database.state()
  member = database.members().get(notice.user_id) else return
  if member.disabled or not still_applies(db, Clock.now(), notice) { return }

  address = smtp.Address.parse_international(member.name)
    else fail jobs.give_up(error.other("a member's address can't be mailed"))
  message = smtp.Mail {
    sender: smtp.Mailbox { name: "First Pick of the Shelves", address: mailer.sender },
    to: [smtp.Mailbox { name: "", address }],
    subject: subject(notice.news),
    text: with Intl = messages.English {} { body(db, site_url, notice) },
  }

  with mail.Transport = mailer.relay { jobs.require_sent(mail.try_send("", message)) }
}

fn still_applies(db: State, now: Moment, notice: Notice) -> Bool {
  Notice { user_id, pantry_id, monday, news } = notice
  if db.memberships.get(user_id) != pantry_id or monday < week_of(db.today(now)) { return false }
  match news {
    :own_time | :called_off(_) => true
    :free_place(slot) => {
      not slot.has_started(monday, db.local_time(now))
        and waiting.can_have(db, pantry_id, monday, slot)
    }
  }
}

// ## Wording

table subject(news: News) -> Str {
  :own_time      => "Your collection time"
  :free_place(_) => "A collection time is free"
  :called_off(_) => "Your collection has been called off"
}

fn body(db: State, site_url: Href, notice: Notice) -> Text {
  Notice { pantry_id, monday, .. } = notice
  headline = match notice.news {
    :own_time => own_time_news(db, pantry_id, monday)
    :free_place(slot) => free_place_news(db, pantry_id, monday, slot)
    :called_off(closing) => closing_news(db, pantry_id, monday, closing)
  }

  link: Href = "{site_url}/our-pantry"
  "{headline}\n\nTo see your turn in the pick, or to take a place that's free, open {link}\n"
}

fn own_time_news(db: State, pantry_id: Str, monday: Monday) -> Text {
  pantry = db.pantry_name(pantry_id)
  if db.bookings.get((monday, pantry_id)) is some(slot) {
    return "{pantry} collects on {time_text(monday, slot)}."
  }

  news = "{pantry} has no collection in the week of {locale.date(monday, :long)}."
  if not waiting.is_waiting(db, pantry_id, monday) { return news }
  "{news} It's waiting for a place, and may be booked if a time on its list is given up."
}

fn free_place_news(db: State, pantry_id: Str, monday: Monday, slot: Slot) -> Text {
  pantry = db.pantry_name(pantry_id)
  "A place is free on {time_text(monday, slot)}. It's too short notice to book {pantry} for it, so it goes to whoever takes it first."
}

fn closing_news(db: State, pantry_id: Str, monday: Monday, closing: Closing) -> Text {
  pantry = db.pantry_name(pantry_id)
  reason = if closing.reason.is_blank() { "" } else { " ({closing.reason.trim()})" }
  var news = "The collection for {pantry} on {time_text(monday, closing.slot)} has been called off, because that day was closed{reason}."
  if not db.closures.has(closing.slot.day_in(monday)) {
    news.add(" The day has since been reopened.")
  }

  if db.bookings.get((monday, pantry_id)) is some(slot) {
    return "{news} {pantry} now collects on {time_text(monday, slot)}."
  }

  verb = if waiting.is_waiting(db, pantry_id, monday) { "is now" } else { "isn't" }
  "{news} {pantry} {verb} waiting for a place that week."
}

fn time_text(monday: Monday, slot: Slot) -> Text {
  "{locale.date(slot.day_in(monday), :full)} at {locale.time(slot.starts)}"
}
