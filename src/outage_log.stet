// Who did what during an outage or the restart after it, and when.
import server/backend { Tx }
import server/store
import ./account
import ./outage_rows { Event, Happening }
import ./state { State }

pub data LogEntry { key id: Text, at: Moment, who: Text, what: Happening }

// Does nothing unless there's an outage, or a restart list is open.
pub fn add(edit db: State, edit tx: Tx, what: Happening) {
  event = Event { at: tx.now, user_id: tx.user_id, what }
  if db.outage?.id is some(outage_id) {
    db.log.insert((outage_id, tx.new_id()), event)
  } else if db.restart?.outage_id is some(outage_id) {
    db.restart_log.insert((outage_id, tx.new_id()), event)
  }
}

pub fn newest(db: State, outage_id: Str, limit: Int) -> List<LogEntry> {
  newest_in(db, db.log, outage_id, limit)
}

pub fn newest_of_restart(db: State, outage_id: Str, limit: Int) -> List<LogEntry> {
  newest_in(db, db.restart_log, outage_id, limit)
}

fn newest_in(
  db: State,
  log: store.Table<(Text, Text), Event>,
  outage_id: Str,
  limit: Int,
) -> List<LogEntry> {
  log.all().under(outage_id).reversed().limit(limit).map(row => {
    event = row.value()
    LogEntry {
      id: row.key().1,
      at: event.at,
      who: account.name_of(db, event.user_id),
      what: event.what,
    }
  })
}
