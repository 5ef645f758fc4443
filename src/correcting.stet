// Putting right the number of a reading that was mistyped.
import calls { Seen }
import server/backend { Tx }
import ../share/battery { BatteryMinutes, Reading }
import ./access
import ./alerts
import ./correction_rules { reading_in }
import ./outage_log
import ./outage_rows { Outage }
import ./outages
import ./readings
import ./roles { Role }
import ./state { State }

// `seen` is the reading as the person was shown it. Returns whether the countdown now follows it.
export mutation correct_reading(
  edit db: State,
  edit tx: Tx,
  outage_id: Text,
  id: Text,
  seen: Seen<Reading>,
  minutes: BatteryMinutes,
) -> Bool {
  spec key = (outage_id, id)
  spec present = reading_in(old db, key)
  spec is_allowed = (old tx).role >= Role.manager.rank
    or ((old tx).role >= Role.electrician.rank
      and (old db).log.row(key)?.user_id == (old tx).user_id)

  // Its sender or a manager is only turned away once the outage is over, or if they'd replace a
  // number that they haven't seen.
  claim succeeds
    == (is_allowed
      and (old db).outage?.id == outage_id
      and present is some(reading)
      and (reading == seen.value or reading.minutes == minutes))

  // That reading has the number that was given, and its own time. No other is corrected.
  claim if succeeds and present is some(reading) {
    reading_in(db, key) == Reading { minutes, read_at: reading.read_at }
      and db.corrections.differs_only_at((old db).corrections, key)
  }

  claim if present?.minutes == minutes { identical(db, old db) }

  // Nothing else changes but the countdown and the log, and nobody is mailed.
  claim identical(db, State {
    ..old db,
    outage: db.outage,
    log: db.log,
    corrections: db.corrections,
  })

  claim alerts.queue_for_administrators never called

  // Putting an old reading right can't bring it back in place of a newer one.
  claim if present?.read_at != (old db).outage?.reading.read_at { db.outage == (old db).outage }

  access.permit(tx.role, :report_power)
  outage = outages.find(db, outage_id)
  was = access.reading_to_correct(db, tx, outage_id, id)
  if minutes != was.minutes {
    seen.check_unchanged(
      was,
      message: "That reading has just been corrected to {was.minutes} min. Check it, and send yours again if that's wrong.",
    )

    db.corrections.put((outage_id, id), minutes)
    outage_log.add(edit db, edit tx, :correction(reading_id: id, was: was, minutes: minutes))

    // No time changes, so a reading that's older than the countdown's stays outdated.
    if was.read_at == outage.reading.read_at { follow_lowest(edit db, outage) }
  }

  db.outage?.reading == Reading { ..was, minutes }
}

// Another reading may be from the same instant as the corrected one, and now be the lower.
fn follow_lowest(edit db: State, outage: Outage) {
  lowest = readings.lowest_at(db, outage.id, outage.reading.read_at)
    else panic("the corrected reading isn't in the log")
  db.outage = Outage { ..outage, reading: lowest.reading, reader_id: lowest.reader_id }
}
