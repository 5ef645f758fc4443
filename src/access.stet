// Who may see and do what. Queries and mutations ask these functions, and don't test the user
// themselves.
import calls
import server/backend { Tx, User }
import server/private_rows
import ../share/battery { Reading }
import ../share/plan { Plan }
import ./outage_rows { Outage, PastOutage, Restart }
import ./readings { LoggedReading }
import ./roles { Role }
import ./state { Instructions, State }

pub table Duty   | least_role: Role | refusal: Str {
  report_power   | :electrician     | "Only an electrician or an administrator can report on the power."
  change_plan    | :administrator   | "Only an administrator can change the plan."
  stop_machines  | :administrator   | "Only an administrator can claim or stop a server."
  start_machines | :administrator   | "Only an administrator can claim or start a server."
  invite_people  | :administrator   | "Only an administrator can invite people."
  free_claims    | :manager         | "Only its holder or a manager can release a claim."
  correct_others | :manager         | "Only the person who entered a reading, or a manager, can correct it."
  end_restart    | :manager         | "Only a manager can say that all are running."
  give_roles     | :manager         | "Only a manager can give out that role."
}

pub fn may(rank: Int, duty: Duty) -> Bool { rank >= duty.least_role.rank }

pub fn permit(rank: Int, duty: Duty) {
  if not may(rank, duty) { fail calls.forbidden(duty.refusal) }
}

// Everyone who has been invited may see the plan.
pub fn plan(db: State, _user: User) -> Plan { db.plan }

// The same goes for an outage, with its log.
pub fn outage(db: State, _user: User) -> Outage? { db.outage }

// And for the restart list.
pub fn restart(db: State, _user: User) -> Restart? { db.restart }

// Newest first, each with its id.
pub fn past_outages(db: State, _user: User, limit: Int) -> List<(Text, PastOutage)> {
  db.past_outages.all().reversed().limit(limit).to_list()
}

pub fn past_outage(db: State, _user: User, id: Str) -> PastOutage {
  db.past_outages.get(id) else fail calls.not_found("There's no report on that outage.")
}

// How to stop and start a machine. They're blank for anyone who doesn't stop them.
pub fn instructions(db: State, rank: Int, machine_id: Str) -> Instructions {
  claim if rank < Role.administrator.rank { result.to_stop == "" and result.to_start == "" }

  blank = Instructions { to_stop: "" }
  if not may(rank, :stop_machines) { return blank }
  stored = db.instructions.get(machine_id) else return blank
  stored.read(private_rows.read_as(stored.owner)) else blank
}

pub fn may_correct(user_id: Str, rank: Int, logged: LoggedReading) -> Bool {
  may(rank, if logged.reader_id == user_id { :report_power } else { :correct_others })
}

pub fn reading_to_correct(db: State, tx: Tx, outage_id: Str, id: Str) -> Reading {
  logged = readings.find(db, outage_id, id) else fail calls.not_found("There's no such reading.")
  if not may_correct(tx.user_id, tx.role, logged) {
    fail calls.forbidden(Duty.correct_others.refusal)
  }

  logged.reading
}

// These two are for a claim of either kind, in an outage or on the restart list.
pub fn permit_report(tx: Tx, holder_id: Str) {
  if holder_id != tx.user_id {
    fail calls.forbidden("Someone else has claimed that server.")
  }
}

pub fn permit_release(tx: Tx, holder_id: Str) {
  if holder_id != tx.user_id { permit(tx.role, :free_claims) }
}
