// Who did what during an outage, and when.
import server/backend { Tx }
import ./account
import ./outage_rows { Event, Happening }
import ./state { State }

pub data LogEntry { key id: Text, at: Moment, who: Text, what: Happening }

// Does nothing while the power is on.
pub fn add(edit db: State, edit tx: Tx, what: Happening) {
  outage_id = db.outage?.id else return
  db.log.insert((outage_id, tx.new_id()), Event { at: tx.now, user_id: tx.user_id, what })
}

pub fn newest(db: State, outage_id: Str, limit: Int) -> List<LogEntry> {
  db.log.all().under(outage_id).reversed().limit(limit).map(row => {
    event = row.value()
    LogEntry {
      id: row.key().1,
      at: event.at,
      who: account.name_of(db, event.user_id),
      what: event.what,
    }
  })
}
