// Mails the administrators when an outage starts or a restart list opens, since they won't be
// watching the board.
import error
import json { Json }
import logging
import smtp
import server/backend { Tx }
import server/jobs
import server/mail
import server/members { Member }
import ../share/deadlines
import ./access
import ./account_mail
import ./mail_settings { Mailer }
import ./state { database, State }

pub type Topic = outage | restart

data Alert { outage_id: Text, member_id: Text, topic: Topic = :outage }

pub Topic is Json
Alert is Json { is_saved = true }

data Alerts {}

Alerts is jobs.Queue {
  name = "outage_alerts"
  Value = Alert
}

pub fn queue_for_administrators(edit tx: Tx, topic: Topic, outage_id: Str) {
  recipients = tx.members.list().items.filter(should_hear)
  for member in recipients {
    Alerts {}.add(edit tx, member.id, Alert { outage_id, member_id: member.id, topic })
  }
}

fn should_hear(member: Member) -> Bool {
  access.may(member.role, :stop_machines) and not member.disabled and not member.invited
}

// Runs until the server stops.
pub fn send_queued() {
  (mailer, site_url) = account_mail.read_settings() catch e {
    logging.warn("administrators won't be told of an outage, since mail can't be sent: {e}")
    return
  }

  // The usual waits between tries grow to ten minutes, which a battery can't spare.
  options = jobs.Options { waits: jobs.doubling(1s, 15s) }
  Alerts {}.run_calls(
    database,
    :one_peer,
    job => send(mailer, site_url, job.value),
    options: options,
  )
}

data Message { subject: Text, text: Text }

// If this fails it's tried again, so it looks afresh at whether the mail is still wanted.
fn send(mailer: Mailer, site_url: Href, alert: Alert) {
  wanted = match alert.topic {
    :outage => about_outage(database.state(), alert.outage_id, Clock.now(), site_url)
    :restart => about_restart(database.state(), alert.outage_id, site_url)
  }

  message = wanted else return
  member = database.members().get(alert.member_id) else return
  if not should_hear(member) { return }

  address =
    smtp.Address.parse_international(member.name) else fail jobs.give_up(error.other("bad address"))
  email = smtp.Mail {
    sender: smtp.Mailbox { name: "", address: mailer.sender },
    to: [smtp.Mailbox { name: "", address }],
    subject: message.subject,
    text: message.text,
  }

  with mail.Transport = mailer.relay { jobs.require_sent(mail.try_send("", email)) }
}

// None once the outage is over.
fn about_outage(db: State, outage_id: Str, now: Moment, site_url: Href) -> Message? {
  outage = try db.outage
  if outage.id != outage_id { return none }

  left = outage.reading.time_left(now) / 1m
  needed = deadlines.battery_needed(db.plan) / 1m
  Message {
    subject: "The power is out: {left} min of battery left",
    text: """
      The server room has {left} min of battery left. The plan needs {needed} min.

      Claim your servers at {site_url}
      """,
  }
}

// None once the list has ended, when it could have someone start a server during the next outage.
fn about_restart(db: State, outage_id: Str, site_url: Href) -> Message? {
  if db.restart?.outage_id != outage_id { return none }

  listed = db.plan.names_of(db.listed.all().keys()).reversed()
  Message {
    subject: "The power is back: {listed.size.with_noun("server", "servers")} on the restart list",
    text: """
      The power is back. These servers are on the restart list:

      {listed.map(name => "- {name}").join("\n")}

      See which are ready, and claim yours, at {site_url}
      """,
  }
}
