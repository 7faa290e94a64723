// The email that tells a pantry's people their time, when a week is published or the coordinator
// changes their booking.
import error
import json { Json }
import locale
import messages
import smtp
import server/backend { Tx }
import server/jobs
import server/mail
import ../share/slots { Monday, Slot, week_of }
import ./account_mail
import ./mail_settings { Mailer }
import ./state { database, State }

// The time isn't in here. It's looked up at each try, so a mail that's held up is still right.
data Notice { user_id: Text, pantry_id: Text, monday: Monday }

Notice is Json { is_saved = true }

data Notices {}

Notices is jobs.Queue {
  name = "collection_notices"
  Value = Notice
}

pub fn tell_pantry(db: State, edit tx: Tx, pantry_id: Str, monday: Monday) {
  for (user_id, own_pantry) in db.memberships.all().to_list() {
    if own_pantry == pantry_id {
      Notices {}.add(edit tx, pantry_id, Notice { user_id, pantry_id, monday })
    }
  }
}

// Runs until the server stops. `account_mail.send_links` logs what's wrong with the settings.
pub fn send_all() {
  (mailer, site_url) = account_mail.read_settings() catch _ { return }
  Notices {}.run_calls(database, :one_peer, job => send(mailer, site_url, job.value))
}

fn send(mailer: Mailer, site_url: Href, notice: Notice) {
  Notice { user_id, pantry_id, monday } = notice
  db = database.state()
  member = database.members().get(user_id) else return
  has_left = member.disabled or db.memberships.get(user_id) != pantry_id
  if has_left or monday < week_of(db.today(Clock.now())) { return }

  address = smtp.Address.parse_international(member.name)
    else fail jobs.give_up(error.other("a member's address can't be mailed"))
  news = headline(db.pantry_name(pantry_id), monday, db.bookings.get((monday, pantry_id)))
  link: Href = "{site_url}/our-pantry"
  message = smtp.Mail {
    sender: smtp.Mailbox { name: "First Pick of the Shelves", address: mailer.sender },
    to: [smtp.Mailbox { name: "", address }],
    subject: "Your collection time",
    text: "{news}\n\nTo see your turn in the pick, or to take a place that's free, open {link}\n",
  }

  with mail.Transport = mailer.relay { jobs.require_sent(mail.try_send("", message)) }
}

fn headline(pantry: Str, monday: Monday, booking: Slot?) -> Text {
  with Intl = messages.English {} {
    slot =
      booking else return "{pantry} has no collection in the week of {locale.date(monday, :long)}."
    "{pantry} collects on {locale.date(slot.day_in(monday), :full)} at {locale.time(slot.starts)}."
  }
}
