// What `State.rules` asks of a change that corrects a reading. These don't use access.stet or
// readings.stet, so that one slip can't get past both.
import server/saved_state { Tx }
import ../share/battery { Reading }
import ./outage_rows { Outage }
import ./roles { Role }
import ./state { State }
import ./state_rules

// What that line of the log now says that the display showed. It's none unless it's a reading.
pub fn reading_in(db: State, key: (Text, Text)) -> Reading? {
  match db.log.get(key)?.what {
    some(:reading(sent)) | some(:outdated_reading(sent)) => Reading {
      minutes: db.corrections.get(key) else sent.minutes,
      read_at: sent.read_at,
    }
    else => none
  }
}

pub fn are_by_reader_or_manager(before: State, after: State, tx: Tx) -> Bool {
  after.corrections.all_changes(before.corrections, (key, _, _) => {
    tx.role >= Role.manager.rank
      or (tx.role >= Role.electrician.rank and before.log.get(key)?.user_id == tx.user_id)
  })
}

// Each is to a reading of the outage that's going on, and has a line in its log with both numbers.
// Nor is there a line for one that wasn't made.
pub fn are_logged(before: State, after: State) -> Bool {
  after.corrections.all_changes(before.corrections, (key, _, new_minutes) => {
    (some(was), some(minutes)) = (reading_in(before, key), new_minutes) else return false
    before.outage?.id == key.0
      and state_rules.adds_to_outage_log(
        before,
        after,
        key.0,
        :correction(reading_id: key.1, was: was, minutes: minutes),
      )
  })
    and after.log.all_changes(before.log, (key, _, event) => {
      some(:correction(id, was, minutes)) = event?.what else return true
      minutes != was.minutes
        and reading_in(before, (key.0, id)) == was
        and reading_in(after, (key.0, id)) == Reading { ..was, minutes }
    })
}

pub fn leave_servers_alone(before: State, after: State) -> Bool {
  after.corrections.all_changes(before.corrections, (_, _, _) => false)
    or (after.outage?.id == before.outage?.id
      and after.claims.all_changes(before.claims, (_, _, _) => false)
      and after.listed.all_changes(before.listed, (_, _, _) => false))
}

// Whether the change corrects the countdown's reading, or another from the same instant.
pub fn corrects_countdown(before: State, after: State) -> Bool {
  outage = before.outage else return false
  not after.corrections.all_changes(
    before.corrections,
    (key, _, _) => reading_in(before, key)?.read_at != outage.reading.read_at,
  )
}

// It then keeps its time, and follows the lowest reading from that instant, under the name of the
// person who entered it.
pub fn countdown_follows(before: State, after: State) -> Bool {
  if not corrects_countdown(before, after) { return true }
  outage = after.outage else return false
  before.outage?.reading.read_at == outage.reading.read_at
    and is_in_log(after, outage)
    and is_lowest_of_its_instant(after, outage)
}

fn is_in_log(db: State, outage: Outage) -> Bool {
  claim result == any id: Text {
    reading_in(db, (outage.id, id)) == outage.reading
      and db.log.row((outage.id, id))?.user_id == outage.reader_id
  }

  db.log.all().under(outage.id).keys().any(key => {
    reading_in(db, key) == outage.reading and db.log.get(key)?.user_id == outage.reader_id
  })
}

fn is_lowest_of_its_instant(db: State, outage: Outage) -> Bool {
  claim result == every id: Text {
    if reading_in(db, (outage.id, id)) is some(other) and other.read_at == outage.reading.read_at {
      other.minutes >= outage.reading.minutes
    }
  }

  db.log.all().under(outage.id).keys().all(key => {
    other = reading_in(db, key) else return true
    other.read_at != outage.reading.read_at or other.minutes >= outage.reading.minutes
  })
}
