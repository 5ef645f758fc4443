// What the site reports: a battery reading, the first of which starts an outage, and that the power
// is back.
import calls { Seen }
import server/backend { Tx }
import ../share/battery { BatteryMinutes, Reading }
import ../share/receipts { Answer, Question, Receipt }
import ./access
import ./alerts
import ./outage_rows { Outage }
import ./outages
import ./restart_list
import ./roles { Role }
import ./state { State }

// A page sets its clock by the server's, but only to within the time that a request takes.
const clock_tolerance = 30s
const max_reading_age = 24h

// `outage_id` is the outage that the person's screen showed, if any. `answer` has no default, so
// that a page which can't ask the question is told to reload, and doesn't take :unsaved for a save.
export mutation enter_reading(
  edit db: State,
  edit tx: Tx,
  outage_id: Text?,
  minutes: BatteryMinutes,
  read_at: Moment,
  answer: Answer?,
) -> Receipt {
  spec entered = Reading { minutes, read_at: min(read_at, (old tx).now) }
  spec is_timely = (old tx).now - 24h <= read_at <= (old tx).now + 30s
  spec last = (old db).outage?.reading
  spec is_after_gap = last.map(it => entered.read_at > it.read_at + 30m) == true
  spec chosen = if is_after_gap and answer?.last == last { answer?.choice } else { none }

  // Only its sender can say which outage a reading belongs to, if it's long after the countdown's.
  claim if is_after_gap and chosen is none { identical(db, old db) }
  claim if succeeds {
    if is_after_gap and chosen is none {
      result is :unsaved(asked) and asked.entered == entered and asked.last == last
    } else {
      result is not :unsaved(_)
    }
  }

  // Someone whose answer was out of date is told if their reading joined the outage.
  claim if succeeds and last is not none and not is_after_gap {
    (result is :joined(_)) == (answer is not none and answer?.last != last)
  }

  // It starts an outage just if there's none, or if its sender chose to, and that one is mailed.
  spec starts_outage = last is none or chosen == some(:new_failure)
  claim if succeeds and starts_outage {
    db.outage is some(started)
      and started.id != (old db).outage?.id
      and started.started_at == entered.read_at
      and alerts.queue_for_administrators(topic: :outage, outage_id: started.id) returned _
  }

  // Otherwise the outage goes on with every claim and report, and nobody is mailed.
  claim if not starts_outage {
    db.outage?.id == (old db).outage?.id
      and identical(db.claims, (old db).claims)
      and alerts.queue_for_administrators never called
  }

  // It ends the restart list, and a new power failure forgets that list's servers.
  claim if succeeds and (old db).is_valid() {
    restart_list.is_carried_over(old db, db, entered.read_at, starts_outage)
  }

  // During an outage, a timely reading from an electrician or above is never turned away.
  claim if (old db).outage is not none {
    succeeds == ((old tx).role >= Role.electrician.rank and is_timely)
  }

  // Nor is the first of an outage, if it was read since the last one ended.
  claim if (old tx).role >= Role.electrician.rank and is_timely and outage_id is none {
    succeeds or has_ended_since(old db, entered.read_at)
  }

  // The countdown follows just what was entered, or else stays as it was, and the reply says which.
  claim if succeeds {
    if result.is_followed() { db.outage?.reading == entered } else { db.outage == (old db).outage }
  }

  claim if succeeds and result is not :unsaved(_) {
    result.is_followed() == is_newest(entered, last)
  }

  access.permit(tx.role, :report_power)
  check_time_of_reading(read_at, tx.now)
  reading = Reading { minutes, read_at: min(read_at, tx.now) }
  if copy db.outage is some(outage) {
    return enter_during(edit db, edit tx, outage, reading, answer)
  }

  check_may_start_outage(db, outage_id, reading)
  restart_list.interrupt(edit db, edit tx, reading.read_at)
  outages.start(edit db, edit tx, reading)
  :followed
}

fn enter_during(
  edit db: State,
  edit tx: Tx,
  outage: Outage,
  reading: Reading,
  answer: Answer?,
) -> Receipt {
  is_overtaken = answer is some(given) and given.last != outage.reading
  if reading.is_long_after(outage.reading) {
    if answer is none or is_overtaken {
      return :unsaved(Question { entered: reading, last: outage.reading })
    }

    if answer?.choice is some(:new_failure) {
      outages.start_afresh(edit db, edit tx, outage, reading)
      return :followed
    }
  }

  // Two people may both report that the power has failed. The second joins the first one's outage.
  is_followed = outages.follow_if_newer(edit db, edit tx, outage, reading)
  if is_overtaken { return :joined(is_followed) }
  if is_followed { :followed } else { :outdated }
}

// `seen` is the reading that was on the person's screen when they said that the power was back.
export mutation end_outage(edit db: State, edit tx: Tx, outage_id: Text, seen: Seen<Reading>) {
  // Nobody ends a countdown that they haven't seen, since the power may have failed again.
  claim succeeds
    == ((old tx).role >= Role.electrician.rank
      and (old db).outage?.id == outage_id
      and (old db).outage?.reading == seen.value)
  claim if succeeds { db.outage is none }

  // The restart list has just the servers that it should.
  spec has_run_out = (old tx).now >= seen.value.read_at + 1m * seen.value.minutes
  claim if succeeds {
    every machine in db.plan.machines {
      db.listed.row(machine.id) == restart_list.row_after_outage(old db, machine.id, has_run_out)
    }
  }

  // It's opened and mailed just if it has any.
  claim if succeeds and (old db).is_valid() {
    if db.listed.size() > 0 {
      db.restart?.outage_id == outage_id
        and alerts.queue_for_administrators(topic: :restart, outage_id: outage_id) returned _
    } else {
      db.restart is none and alerts.queue_for_administrators never called
    }
  }

  access.permit(tx.role, :report_power)
  outage = outages.find(db, outage_id)
  news = if seen.value.read_at == outage.reading.read_at {
    "The reading has just changed"
  } else {
    "A new reading has just come in"
  }

  seen.check_unchanged(
    outage.reading,
    message: "{news}, so the countdown goes on. Check that the power is still back.",
  )

  outages.end(edit db, edit tx, outage)
}

fn check_time_of_reading(read_at: Moment, now: Moment) {
  if read_at > now + clock_tolerance {
    fail calls.invalid("That reading is dated in the future. Reload the page, and enter it again.")
  }

  if read_at < now - max_reading_age {
    fail calls.invalid("That reading is over a day old. Read the display again.")
  }
}

// Refuses a reading that belongs to an outage that's over, by its time or by its sender's screen.
fn check_may_start_outage(db: State, outage_id: Text?, reading: Reading) {
  previous = db.past_outages.all().reversed().limit(1).values()
  if previous.any(past => past.ended_at is some(end) and reading.read_at < end) {
    fail calls.invalid(
      "The power was reported back after that reading. If it's off, read the display again."
    ).with_code(battery.power_back_code)
  }

  // This comes last, since its advice is only good if nothing else would refuse the reading.
  if outage_id is not none {
    fail calls.invalid("The power has been reported back. If it's still off, send this again.")
      .with_code(battery.power_back_code)
  }
}

// This doesn't use `Reading.replaces`, which it's here to check.
spec fn is_newest(entered: Reading, last: Reading?) -> Bool {
  was = last else return true
  entered.read_at > was.read_at
    or (entered.read_at == was.read_at and entered.minutes < was.minutes)
}

spec fn has_ended_since(db: State, read_at: Moment) -> Bool {
  any past in db.past_outages.entries() { past.1.ended_at is some(end) and read_at < end }
}
