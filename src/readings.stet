// The readings in an outage's log, as they stand after any corrections.
import ../share/battery { Reading }
import ./correction_rules { reading_in }
import ./outage_rows { Outage }
import ./state { State }

// A reading goes by the id of the line in the log that entered it.
pub data LoggedReading { id: Text, reading: Reading, reader_id: Text }

// None if there's no such line, or if it isn't a reading.
pub fn find(db: State, outage_id: Str, id: Str) -> LoggedReading? {
  event = try db.log.get((outage_id, id))
  (:reading(sent) | :outdated_reading(sent)) = event.what else return none
  minutes = db.corrections.get((outage_id, id)) else sent.minutes
  LoggedReading { id, reading: Reading { ..sent, minutes }, reader_id: event.user_id }
}

// Of the readings from one instant, this is the one that counts. Of equals, it's the first.
pub fn lowest_at(db: State, outage_id: Str, read_at: Moment) -> LoggedReading? {
  claim if result is some(lowest) {
    reading_in(db, (outage_id, lowest.id)) == lowest.reading
      and db.log.row((outage_id, lowest.id))?.user_id == lowest.reader_id
      and lowest.reading.read_at == read_at
  }

  claim every id: Text {
    if reading_in(db, (outage_id, id)) is some(other) and other.read_at == read_at {
      result is some(lowest) and lowest.reading.minutes <= other.minutes
    }
  }

  keys = db.log.all().under(outage_id).keys()
  var found: LoggedReading? = none
  for done, key in keys {
    invariant if found is some(lowest) {
      find(db, outage_id, lowest.id) == lowest and lowest.reading.read_at == read_at
    }

    invariant every i in 0..done {
      if reading_in(db, keys[i]) is some(other) and other.read_at == read_at {
        found is some(lowest) and lowest.reading.minutes <= other.minutes
      }
    }

    logged = find(db, outage_id, key.1) else continue
    if logged.reading.read_at != read_at { continue }
    if found.map(lowest => logged.reading.replaces(lowest.reading)) else true { found = logged }
  }

  found
}

// The id of the reading that the countdown follows.
pub fn followed_id(db: State, outage: Outage) -> Text? {
  for row in db.log.all().under(outage.id).reversed() {
    logged = find(db, outage.id, row.key().1) else continue
    if logged.reading == outage.reading and logged.reader_id == outage.reader_id {
      return logged.id
    }
  }

  none
}
