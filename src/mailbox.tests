// Reads back the mail that the relay has taken for the food bank's people.
import server/scenarios { Checkpoint }

// Returns the first line of each mail to someone.
pub fn mails_to(name: Str, since: Checkpoint) -> List<Text> {
  since.outgoing_calls("MAIL {name}@example.com").map(call => Text(call.body.lines()[0]))
}

// Returns who has been mailed, once for each mail.
pub fn mailed(since: Checkpoint) -> List<Text> {
  names: List<Text> = ["admin", "ann", "bo", "cy", "di", "sue", "wes"]
  names.flat_map(name => mails_to(name, since).map(_ => copy name))
}
