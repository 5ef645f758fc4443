// The readings in an outage's log, as they stand after any corrections.
import ../share/battery { Reading }
import ./outage_rows { Outage }
import ./state { State }

// A reading goes by the id of the line in the log that entered it.
pub data LoggedReading { id: Text, reading: Reading, reader_id: Text }

// None if there's no such line, or if it isn't a reading.
pub fn find(db: State, outage_id: Str, id: Str) -> LoggedReading? {
  event = try db.log.get((outage_id, id))
  (:reading(sent) | :outdated_reading(sent)) = event.what else return none
  minutes = db.corrections.get((outage_id, id)) else sent.minutes
  LoggedReading { id, reading: Reading { ..sent, minutes }, reader_id: event.user_id }
}

// Of the readings from one instant, this is the one that counts. Of equals, it's the first.
pub fn lowest_at(db: State, outage_id: Str, read_at: Moment) -> LoggedReading? {
  db.log.all()
    .under(outage_id)
    .keys()
    .filter_map(key => find(db, outage_id, key.1))
    .filter(logged => logged.reading.read_at == read_at)
    .min_by(logged => logged.reading.minutes)
}

// The id of the reading that the countdown follows.
pub fn followed_id(db: State, outage: Outage) -> Text? {
  for row in db.log.all().under(outage.id).reversed() {
    logged = find(db, outage.id, row.key().1) else continue
    if logged.reading == outage.reading and logged.reader_id == outage.reader_id {
      return logged.id
    }
  }

  none
}
