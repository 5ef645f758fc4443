// Outages that are over.
import fields
import time { Seconds }
import server/backend { User }
import ./access
import ./account
import ./outage_log { LogEntry }
import ./outage_rows { Outage, Outcome, PastOutage }
import ./restart_list
import ./state { State }

// `lasted` is none if nobody reported the power back. `listed` counts the servers in the plan, and
// not those on a restart list. It keeps that name because open tabs go by it.
pub data Overview { key id: Text, started_at: Moment, lasted: Seconds?, stopped: Int, listed: Int }

// `took` is none unless the machine's start and its stop were both reported.
pub data MachineReport {
  name: Text,
  holder: Text?,
  planned: Seconds,
  took: Seconds?,
  stopped_at: Moment?,
  is_still_off: Bool,
}

// The page shows these in tables.
pub Overview is fields.Fields
pub MachineReport is fields.Fields

pub data Report {
  overview: Overview,
  battery_left: Seconds?,  // when the power was reported back, going by the last reading
  machines: List<MachineReport>,
  log: List<LogEntry>,
  restart_log: List<LogEntry>,  // empty if there was no restart list
  all_back_up_at: Moment?,
}

// These keep a query's work from growing with the years.
const outages_shown = 200
const log_entries_shown = 2_000

// Newest first.
export query list(user: User, db: State) -> List<Overview> {
  access.past_outages(db, user, outages_shown).map(((id, past)) => Overview(id, past))
}

export query report(user: User, db: State, id: Text) -> Report {
  past = access.past_outage(db, user, id)
  restart_log = outage_log.newest_of_restart(db, id, log_entries_shown).reversed()
  Report {
    overview: Overview(id, past),
    battery_left: past.ended_at.map(end => past.last_reading.time_left(end)),
    machines: past.outcomes.map(outcome => MachineReport(db, outcome)),
    log: outage_log.newest(db, id, log_entries_shown).reversed(),
    all_back_up_at: restart_log.last_where(entry => entry.what is :all_back_up | :all_running)?.at,
    restart_log,
  }
}

// Call this while the outage's claims, and its machines that are still off, stand as they were.
pub fn record(edit db: State, outage: Outage, ended_at: Moment?) {
  outcomes = db.plan.machines.map(machine => Outcome {
    name: machine.name,
    minutes: machine.minutes,
    held: db.claims.get(machine.id),
    is_still_off: restart_list.is_still_off(db, machine.id),
  })

  db.past_outages.insert(outage.id, PastOutage {
    started_at: outage.started_at,
    ended_at,
    last_reading: outage.reading,
    outcomes,
  })
}

fn Overview.new(id: Str, past: PastOutage) -> Overview {
  Overview {
    id,
    started_at: past.started_at,
    lasted: past.ended_at.map(end => end - past.started_at),
    stopped: past.outcomes.count(
      outcome => outcome.is_still_off or outcome.held?.stopped_at is not none
    ),
    listed: past.outcomes.size,
  }
}

fn MachineReport.new(db: State, outcome: Outcome) -> MachineReport {
  MachineReport {
    name: outcome.name,
    holder: outcome.held.map(held => Text(account.name_of(db, held.holder_id))),
    planned: 1m * outcome.minutes,
    took: outcome.held?.time_taken(),
    stopped_at: outcome.held?.stopped_at,
    is_still_off: outcome.is_still_off,
  }
}
