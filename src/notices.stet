// The emails that tell someone when a negotiation needs them, or is over. An email has only a
// sentence and a link, so no name, term or point leaves the site.
import error
import json { Json }
import smtp
import server/backend { Tx }
import server/jobs
import server/mail
import server/members
import server/saved_state
import ./access { seat_for }
import ./mail_settings
import ./negotiation { People }
import ./state { database, State }

pub table Event | subject: Str {
  opened        | "Your agent has opened a negotiation, and it needs your points"
  both_scored   | "Both sides have given their points, so offers can begin"
  offered       | "You have a new offer"
  agreed        | "The terms have been agreed"
  ended         | "A negotiation has ended with no agreement"
}

Event is Json

data Notice { recipient_id: Text, negotiation_id: Text, event: Event }

Notice is Json { is_saved = true }

data Notices {}

Notices is jobs.Queue {
  name = "notices"
  Value = Notice
}

// The email is saved along with the change that it's about, and is sent afterward.
pub fn tell(edit tx: Tx, recipient_id: Str, negotiation_id: Str, event: Event) {
  Notices {}.add(edit tx, recipient_id, Notice { recipient_id, negotiation_id, event })
}

// Tells everyone but the person who did it.
pub fn tell_the_others(edit tx: Tx, people: People, negotiation_id: Str, event: Event) {
  if people.family.id != tx.user_id { tell(edit tx, people.family.id, negotiation_id, event) }
  if people.nanny.id != tx.user_id { tell(edit tx, people.nanny.id, negotiation_id, event) }
  if people.agent.id != tx.user_id { tell(edit tx, people.agent.id, negotiation_id, event) }
}

// Runs until the server stops. `account_mail.send_links` logs what's wrong with the settings.
pub fn send_queued() {
  mailer = mail_settings.mailer() catch _ { return }
  site_url = mail_settings.site_url() catch _ { return }
  Notices {}.run_calls(database, :one_peer, job => send(mailer, site_url, job))
}

// If this fails, it's called again later.
fn send(mailer: mail_settings.Mailer, site_url: Href, job: jobs.Job<Notice>) {
  // Nobody is mailed about a negotiation unless they could sign in and open it just then.
  claim before mail.try_send_smtp(_, _, _, _, _) {
    last members.Members.get(_, id) returned some(found)
      and id == job.value.recipient_id
      and not found.disabled
      and not found.invited
      and last saved_state.Database<State>.state(_) returned db
      and seat_for(db.negotiations, found.id, found.role, job.value.negotiation_id) is not none
  }

  Notice { recipient_id, negotiation_id, event } = job.value
  member = database.members().get(recipient_id) else return

  // Someone who hasn't accepted their invitation couldn't open the link yet.
  if member.disabled or member.invited { return }

  // An agent may have been demoted, even since this was queued.
  current = database.state()
  if not access.has_seat(current, member, negotiation_id) { return }

  // The first email asks for points, which can't be given after a withdrawal.
  if event is :opened
      and current.negotiations.get(negotiation_id) is some(saved)
      and current.obstacle(saved) is some(:withdrawn(_)) {
    return
  }

  address =
    smtp.Address.parse_international(member.name) else fail jobs.give_up(error.other("bad address"))

  link: Href = "{site_url}/negotiations/{negotiation_id}"
  message = smtp.Mail {
    sender: smtp.Mailbox { name: "Better Terms for Both", address: mailer.sender },
    to: [smtp.Mailbox { name: "", address }],
    subject: event.subject,
    text: "{event.subject}.\n\n{link}\n",
  }

  jobs.require_sent(mail.try_send_smtp(mailer.relay, job.idempotency_key, message))
}
