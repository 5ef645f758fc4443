// Putting right the number of a reading that was mistyped.
import calls { Seen }
import server/backend { Tx }
import ../share/battery { BatteryMinutes, Reading }
import ./access
import ./outage_log
import ./outage_rows { Outage }
import ./power
import ./readings
import ./state { State }

// `seen` is the reading as the person was shown it. Returns whether the countdown now follows it.
export mutation correct_reading(
  edit db: State,
  edit tx: Tx,
  outage_id: Text,
  id: Text,
  seen: Seen<Reading>,
  minutes: BatteryMinutes,
) -> Bool {
  access.permit(tx.role, :report_power)
  outage = power.find_outage(db, outage_id)
  was = access.reading_to_correct(db, tx, outage_id, id)
  if minutes != was.minutes {
    seen.check_unchanged(
      was,
      message: "That reading has just been corrected to {was.minutes} min. Check it, and send yours again if that's wrong.",
    )

    db.corrections.put((outage_id, id), minutes)
    outage_log.add(edit db, edit tx, :correction(reading_id: id, was: was, minutes: minutes))

    // No time changes, so a reading that's older than the countdown's stays outdated.
    if was.read_at == outage.reading.read_at { follow_lowest(edit db, outage) }
  }

  db.outage?.reading == Reading { ..was, minutes }
}

// Another reading may be from the same instant as the corrected one, and now be the lower.
fn follow_lowest(edit db: State, outage: Outage) {
  lowest = readings.lowest_at(db, outage.id, outage.reading.read_at)
    else panic("the corrected reading isn't in the log")
  db.outage = Outage { ..outage, reading: lowest.reading, reader_id: lowest.reader_id }
}
