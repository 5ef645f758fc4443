// Mails the administrators when an outage starts, since they won't be watching the board.
import error
import json { Json }
import logging
import smtp
import server/backend { Tx }
import server/jobs
import server/mail
import server/members { Member }
import ../share/deadlines
import ./access
import ./account_mail
import ./mail_settings { Mailer }
import ./state { database }

data Alert { outage_id: Text, member_id: Text }

Alert is Json { is_saved = true }

data Alerts {}

Alerts is jobs.Queue {
  name = "outage_alerts"
  Value = Alert
}

pub fn queue_for_administrators(edit tx: Tx, outage_id: Str) {
  recipients = tx.members.list().items.filter(should_hear)
  for member in recipients {
    Alerts {}.add(edit tx, member.id, Alert { outage_id, member_id: member.id })
  }
}

fn should_hear(member: Member) -> Bool {
  access.may(member.role, :stop_machines) and not member.disabled and not member.invited
}

// Runs until the server stops.
pub fn send_queued() {
  (mailer, site_url) = account_mail.read_settings() catch e {
    logging.warn("administrators won't be told of an outage, since mail can't be sent: {e}")
    return
  }

  // The usual waits between tries grow to ten minutes, which a battery can't spare.
  options = jobs.Options { waits: jobs.doubling(1s, 15s) }
  Alerts {}.run_calls(
    database,
    :one_peer,
    job => send(mailer, site_url, job.value),
    options: options,
  )
}

// If this fails it's tried again, so it looks afresh at whether the mail is still wanted.
fn send(mailer: Mailer, site_url: Href, alert: Alert) {
  outage = copy (database.state().outage else return)
  member = database.members().get(alert.member_id) else return
  if outage.id != alert.outage_id or not should_hear(member) { return }

  address =
    smtp.Address.parse_international(member.name) else fail jobs.give_up(error.other("bad address"))
  left = outage.reading.time_left(Clock.now()) / 1m
  needed = deadlines.battery_needed(database.state().plan) / 1m
  message = smtp.Mail {
    sender: smtp.Mailbox { name: "", address: mailer.sender },
    to: [smtp.Mailbox { name: "", address }],
    subject: "The power is out: {left} min of battery left",
    text: """
      The server room has {left} min of battery left. The plan needs {needed} min.

      Claim your servers at {site_url}
      """,
  }

  with mail.Transport = mailer.relay { jobs.require_sent(mail.try_send("", message)) }
}
