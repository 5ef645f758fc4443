// What everyone watches. This sends only facts, from which the page works out the countdown and
// what's late, so those go on even if the link to the site drops.
import server/backend { Now, User }
import ../share/battery { Reading }
import ../share/plan { Plan }
import ../share/progress { Claim }
import ../share/restart_order { Listing }
import ./access
import ./account
import ./outage_log { LogEntry }
import ./outage_rows { Outage, Restart }
import ./readings
import ./restart_list
import ./state { State }

pub data Board { plan: Plan, outage: LiveOutage?, restart: LiveRestart? }

pub data LiveOutage {
  id: Text,
  started_at: Moment,
  reading: Reading,
  reading_id: Text?,  // of its line in the log, which may be too far back to be in `log`
  reader: Text,
  claims: List<Claim>,
  still_off: List<Text>,     // machine ids
  holders: Map<Text, Text>,  // names, by user id
  log: List<LogEntry>,

  // Of the readings that the board mentions, those that this user may correct. They're by id, and
  // have their present numbers.
  correctable: Map<Text, Reading>,
}

pub data LiveRestart {
  outage_id: Text,
  opened_at: Moment,
  listed: Map<Text, Listing>,  // by machine id
  holders: Map<Text, Text>,    // names, by user id
  log: List<LogEntry>,
}

const log_entries_shown = 12

export query current(user: User, db: State) -> Board {
  // The page is sent what's saved.
  claim succeeds and result.plan == db.plan
  claim succeeds
    and result.outage?.id == db.outage?.id
    and result.outage?.reading == db.outage?.reading
  claim if succeeds and result.outage is some(sent) {
    sent.claims == db.claims.entries().map(row => row.1)
  }

  claim if succeeds and result.outage is some(sent) {
    every id: Text {
      sent.still_off.has(id) == (db.listed.row(id)?.condition == some(:off))
    }
  }

  claim succeeds and result.restart?.outage_id == db.restart?.outage_id
  claim if succeeds and result.restart is some(sent) {
    every id: Text { sent.listed.get(id) == db.listed.row(id) }
  }

  // So it never shows two holders of one server.
  claim if succeeds and db.is_valid() and result.outage is some(sent) {
    sent.claims.all_distinct(held => held.machine_id)
  }

  Board {
    plan: access.plan(db, user),
    outage: access.outage(db, user).map(it => shown(db, user, it)),
    restart: access.restart(db, user).map(it => shown_restart(db, it)),
  }
}

export query time(_: User, now: Now) -> Moment { now }

fn shown(db: State, user: User, outage: Outage) -> LiveOutage {
  claims = db.claims.all().values()
  reading_id = readings.followed_id(db, outage)
  log = outage_log.newest(db, outage.id, log_entries_shown)
  var mentioned = log.map(entry => if entry.what is :correction(id, _, _) { id } else { entry.id })
  if reading_id is some(id) { mentioned.push(id) }
  correctable = mentioned
    .filter_map(id => readings.find(db, outage.id, id))
    .filter(logged => access.may_correct(user.id, user.role, logged))

  LiveOutage {
    id: outage.id,
    started_at: outage.started_at,
    reading: outage.reading,
    reading_id,
    reader: account.name_of(db, outage.reader_id),
    claims,
    still_off: restart_list.still_off_ids(db),
    holders: Map.of(claims, held => (held.holder_id, Text(account.name_of(db, held.holder_id)))),
    log,
    correctable: Map.of(correctable, logged => (logged.id, logged.reading)),
  }
}

fn shown_restart(db: State, restart: Restart) -> LiveRestart {
  claims = db.listed.all().values().filter_map(listing => listing.held)
  LiveRestart {
    outage_id: restart.outage_id,
    opened_at: restart.opened_at,
    listed: db.listed.all().to_map(),
    holders: Map.of(claims, held => (held.holder_id, Text(account.name_of(db, held.holder_id)))),
    log: outage_log.newest_of_restart(db, restart.outage_id, log_entries_shown),
  }
}
