// What the site reports: a battery reading, the first of which starts an outage, and that the power
// is back.
import calls { Seen }
import server/backend { Tx }
import ../share/battery { BatteryMinutes, Reading }
import ./access
import ./alerts
import ./outage_log
import ./outage_rows { Outage, Outcome, PastOutage }
import ./roles { Role }
import ./state { State }

// A page sets its clock by the server's, but only to within the time that a request takes.
const clock_tolerance = 30s
const max_reading_age = 24h

pub type Choice = new_failure | same_outage

// What a reading's sender said when asked whether it's of a new power failure. `last` is the
// reading that the question named.
pub data Answer { last: Reading, choice: Choice }

// `outage_id` is the outage that the person's screen showed, if any. Returns whether the countdown
// now follows this reading.
export mutation enter_reading(
  edit db: State,
  edit tx: Tx,
  outage_id: Text?,
  minutes: BatteryMinutes,
  read_at: Moment,
  answer: Answer? = none,
) -> Bool {
  spec entered = Reading { minutes, read_at: min(read_at, (old tx).now) }
  spec is_timely = (old tx).now - 24h <= read_at <= (old tx).now + 30s
  spec last = (old db).outage?.reading
  spec is_after_gap = last.map(it => entered.read_at > it.read_at + 30m) == true
  spec chosen = if is_after_gap and answer?.last == last { answer?.choice } else { none }

  // Only its sender can say which outage a reading belongs to, if it's long after the countdown's.
  claim if is_after_gap and chosen is none { identical(db, old db) }

  // During an outage, a timely reading from an electrician or above is never turned away.
  claim if (old db).outage is not none {
    succeeds == ((old tx).role >= Role.electrician.rank and is_timely)
  }

  // Nor is the first of an outage, if it was read since the last one ended.
  claim if (old tx).role >= Role.electrician.rank and is_timely and outage_id is none {
    succeeds or any past in (old db).past_outages.entries() {
      past.1.ended_at is some(end) and entered.read_at < end
    }
  }

  // The countdown follows just what was entered, or else stays as it was, and the reply says which.
  claim if succeeds {
    if result { db.outage?.reading == entered } else { db.outage == (old db).outage }
  }

  claim if succeeds {
    result == match (old db).outage?.reading {
      some(was) =>
        entered.read_at > was.read_at or (entered.read_at == was.read_at and minutes < was.minutes)
      none => true
    }
  }

  claim if succeeds and (old db).outage is none { db.outage?.started_at == entered.read_at }

  access.permit(tx.role, :report_power)
  check_time_of_reading(read_at, tx.now)
  reading = Reading { minutes, read_at: min(read_at, tx.now) }

  // Two people may both report that the power has failed. The second joins the first one's outage.
  if db.outage is some(outage) { return follow_if_newer(edit db, edit tx, outage, reading) }

  if outage_id is not none {
    fail calls.invalid("The power has been reported back. If it's still off, send this again.")
  }

  start_outage(edit db, edit tx, reading)
  true
}

// `seen` is the reading that was on the person's screen when they said that the power was back.
export mutation end_outage(edit db: State, edit tx: Tx, outage_id: Text, seen: Seen<Reading>) {
  // Nobody ends a countdown that they haven't seen, since the power may have failed again.
  claim succeeds
    == ((old tx).role >= Role.electrician.rank
      and (old db).outage?.id == outage_id
      and (old db).outage?.reading == seen.value)
  claim if succeeds { db.outage is none }

  access.permit(tx.role, :report_power)
  outage = find_outage(db, outage_id)
  seen.check_unchanged(
    outage.reading,
    message: "A new reading has just come in, so the countdown goes on. Check that the power is still back.",
  )

  outage_log.add(edit db, edit tx, :power_back)
  outcomes = db.plan.machines.map(machine => Outcome {
    name: machine.name,
    minutes: machine.minutes,
    held: db.claims.get(machine.id),
  })

  db.past_outages.insert(outage.id, PastOutage {
    started_at: outage.started_at,
    ended_at: tx.now,
    last_reading: outage.reading,
    outcomes,
  })

  db.outage = none
  db.claims.clear()
}

// Keeps a press that was meant for one outage from landing on the next.
pub fn find_outage(db: State, id: Str) -> Outage {
  if db.outage is some(outage) and outage.id == id { return outage }
  fail calls.invalid("That outage is over, since the power was reported back.")
}

fn check_time_of_reading(read_at: Moment, now: Moment) {
  if read_at > now + clock_tolerance {
    fail calls.invalid("That reading is dated in the future. Reload the page, and enter it again.")
  }

  if read_at < now - max_reading_age {
    fail calls.invalid("That reading is over a day old. Read the display again.")
  }
}

fn start_outage(edit db: State, edit tx: Tx, reading: Reading) {
  previous = db.past_outages.all().reversed().limit(1).values()
  if previous.any(past => past.ended_at is some(end) and reading.read_at < end) {
    fail calls.invalid(
      "The power was reported back after that reading. If it's off, read the display again."
    )
  }

  id = tx.new_id()
  alerts.queue_for_administrators(edit tx, id)
  db.outage = Outage { id, started_at: reading.read_at, reading, reader_id: tx.user_id }

  outage_log.add(edit db, edit tx, :reading(reading))
}

fn follow_if_newer(edit db: State, edit tx: Tx, outage: Outage, reading: Reading) -> Bool {
  if not reading.replaces(outage.reading) {
    outage_log.add(edit db, edit tx, :outdated_reading(reading))
    return false
  }

  db.outage = Outage { ..outage, reading, reader_id: tx.user_id }
  outage_log.add(edit db, edit tx, :reading(reading))
  true
}
