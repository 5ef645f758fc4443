// These tests break each rule and invariant on purpose. The mutations never do, so nothing else
// would notice if a rule were weakened or removed. Each names the rule that should refuse its
// change, so that it can't pass because another one did.
import ../share/battery { Reading }
import ../share/plan { Machine, machine }
import ./outage_rows { Happening, Outcome }

pub const noon = Moment.epoch() + 12h

fn reading_from(ago: Duration, minutes: Int = 40) -> Reading {
  Reading { minutes, read_at: noon - ago }
}

fn follow(edit current: State, reading: Reading, reader_id: Str = "ed") {
  current.outage = Outage { id: "now", started_at: noon - 1h, reading, reader_id }
}

pub fn event_by(user_id: Str, what: Happening = :margin_set(5)) -> Event {
  Event { at: noon, user_id, what }
}

fn log_by_ed(edit current: State, what: Happening) {
  current.log.put(("now", "2"), event_by("ed", what))
}

fn enter(edit current: State, reading: Reading) {
  follow(edit current, reading)
  log_by_ed(edit current, :reading(reading))
}

pub fn claim_by(holder_id: Str, machine_id: Str) -> Claim {
  Claim { machine_id, holder_id, claimed_at: noon }
}

// One outage is over. Another is going on, and Ann has claimed a server.
pub fn sample_state(last_read: Duration) -> State {
  var sample = State { plan: Plan { machines: [machine("files", 3), machine("mail", 5)] } }
  follow(edit sample, reading_from(last_read))
  sample.claims.insert("files", claim_by("ann", "files"))
  sample.log.insert(("now", "1"), event_by("ed"))
  sample.past_outages.insert("past", PastOutage {
    started_at: noon - 3h,
    ended_at: noon - 2h,
    last_reading: reading_from(3h),
    outcomes: [],
  })

  sample
}

pub fn true_record() -> PastOutage {
  PastOutage {
    started_at: noon - 1h,
    ended_at: noon,
    last_reading: reading_from(5m),
    outcomes: [
      Outcome { name: "files", minutes: 3, held: claim_by("ann", "files") },
      Outcome { name: "mail", minutes: 5, held: none },
    ],
  }
}

pub fn end_outage(edit current: State, record: PastOutage = true_record()) {
  log_by_ed(edit current, :power_back)
  current.past_outages.put("now", record)
  current.outage = none
  current.claims.remove("files")
}

// Closes the outage for a new power failure, which was read at noon.
pub fn replace_outage(edit current: State, ended_at: Moment? = none, started_at: Moment = noon) {
  (last_reading, reading) = (current.outage?.reading else never, reading_from(0s))
  log_by_ed(edit current, :new_failure(started_at))
  current.past_outages.put("now", PastOutage { ..true_record(), ended_at, last_reading })
  current.claims.remove("files")
  current.outage = Outage { id: "next", started_at, reading, reader_id: "ed" }
  current.log.put(("next", "3"), event_by("ed", :reading(reading)))
}

// Returns the first rule that stops this person from making this edit to the sample, at noon.
fn refusal(user_id: Str, role: Role, make_edit: fn(edit State), last_read: Duration = 5m) -> Text? {
  refusal_from(sample_state(last_read), user_id, role, make_edit)
}

pub fn refusal_from(before: State, user_id: Str, role: Role, make_edit: fn(edit State)) -> Text? {
  var after = copy before, tx = saved_state.fake_tx(user_id, noon, role.rank)
  make_edit(edit after)
  saved_state.run_rules(before, after, edit tx)
  tx.broken_rule.map(rule => Text(rule.text()))
}

test "only an administrator can set someone else's name" {
  rule = "only an administrator can set someone else's name"
  expect refusal("ann", :observer, it => it.names.put("ann", "Ann")) is none
  expect refusal("bo", :observer, it => it.names.put("ann", "Ann")) == rule
  expect refusal("bo", :administrator, it => it.names.put("ann", "Ann")) is none
}

test "nobody is given a blank name, or someone else's" {
  rule = "nobody is given a blank name, or someone else's"
  var before = State {}
  for (id, name) in [("ann", "Ann"), ("olive", "ann"), ("bo", "Bo")] { before.names.put(id, name) }

  id = each("bo", "new")
  expect refusal_from(before, "meg", :manager, it => it.names.put(id, " ANN\u{200b}")) == rule
  expect refusal_from(before, "meg", :manager, it => it.names.put(id, "\u{ad}")) == rule

  // Two who were saved with the same name block nothing else.
  expect refusal_from(before, "meg", :manager, it => it.names.put(id, "Sam")) is none
  expect refusal_from(before, "olive", :observer, it => it.names.put("olive", "ann")) is none
}

test "only an administrator can change the plan" {
  role = each(Role.electrician, Role.administrator)
  rule: Text? = if role is :electrician {
    "only an administrator can change the plan"
  } else {
    none
  }

  expect refusal("ann", role, it => { it.plan = Plan { ..it.plan, margin: 5 } }) == rule
  stored = Private("administrators", Instructions { to_stop: "Pull the plug." })
  expect refusal("ann", role, it => it.instructions.put("files", stored)) == rule
}

test "no server is given a blank name, or another's" {
  rule = "no server is given a blank name, or another's"
  (files, id) = (machine("files", 3), each("mail", "new"))
  for (name, expected) in [(" FILES\u{200b}", some(rule)), ("\u{ad}", some(rule)), ("NAS", none)] {
    renamed = Machine { ..machine(id, 5), name }
    expect refusal("ann", :manager, it => { it.plan = Plan { machines: [files, renamed] } })
      == expected
  }
}

test "servers that were saved with the same name can still be edited" {
  (first, second) = (machine("Mail relay", 5), machine("mail  relay", 5))
  before = State { plan: Plan { machines: [first, second] } }
  edited = Plan { machines: [first, Machine { ..second, minutes: 9 }] }
  expect refusal_from(before, "ann", :administrator, it => { it.plan = edited }) is none
}

test "no person or server is given a name with U+202E in it, but one that has it can stay" {
  (rule, name) = ("no person or server is given a name with U+202E in it", "\u{202e}eeL nnA")
  reversed = Plan { machines: [machine(name, 5)] }
  expect refusal_from(State {}, "bo", :manager, it => it.names.put("bo", name)) == rule
  expect refusal_from(State {}, "bo", :manager, it => { it.plan = reversed }) == rule

  edited = Plan { machines: [machine(name, 9)] }
  expect refusal_from(State { plan: reversed }, "bo", :manager, it => { it.plan = edited }) is none
}

test "an observer can't report on the power" {
  role = each(Role.observer, Role.electrician)
  rule: Text? = if role is :observer { "an observer can't report on the power" } else { none }
  expect refusal("ed", role, it => enter(edit it, reading_from(1m))) == rule
  expect refusal("ed", role, it => end_outage(edit it)) == rule
  expect refusal("ed", role, it => replace_outage(edit it), last_read: 31m) == rule
}

test "the countdown follows the newest reading, or the lower of two from one instant" {
  rule = "the countdown follows the newest reading"
  for better in [reading_from(1m, minutes: 90), reading_from(5m, minutes: 39)] {
    expect refusal("ed", :manager, it => enter(edit it, better)) is none
    expect refusal("ed", :manager, it => log_by_ed(edit it, :outdated_reading(better))) == rule
    expect refusal("ed", :manager, it => log_by_ed(edit it, :reading(better))) == rule
  }

  for worse in [reading_from(6m, minutes: 10), reading_from(5m, minutes: 41)] {
    expect refusal("ed", :manager, it => enter(edit it, worse)) == rule
    expect refusal("ed", :manager, it => log_by_ed(edit it, :outdated_reading(worse))) is none
    expect refusal("ed", :manager, it => log_by_ed(edit it, :reading(worse))) == rule
  }
}

test "the countdown only follows a reading that's in the log, under its reader's name" {
  (rule, newer) = ("the countdown only follows a reading that's in the log", reading_from(1m))
  expect refusal("ed", :manager, it => follow(edit it, newer)) == rule
  expect refusal("ed", :manager, it => {
    follow(edit it, newer)
    log_by_ed(edit it, :outdated_reading(Reading { ..newer, minutes: 45 }))
  }) == rule

  expect refusal("ed", :manager, it => {
    enter(edit it, newer)
    follow(edit it, newer, reader_id: "flo")
  }) == rule
}

test "no reading is dated in the future" {
  expect refusal("ed", :manager, it => enter(edit it, reading_from(0s))) is none
  expect refusal("ed", :manager, it => enter(edit it, reading_from(-1s)))
    == "no reading is dated in the future"
}

test "the record of an outage is only added to" {
  rule = "the record of an outage is only added to"
  expect refusal("ed", :manager, it => it.log.put(("now", "2"), event_by("ed"))) is none
  expect refusal("bo", :manager, it => it.log.put(("now", "2"), event_by("ed"))) == rule
  expect refusal("bo", :manager, it => it.log.put(("now", "1"), event_by("bo"))) == rule
  expect refusal("ed", :manager, it => it.log.put(("past", "2"), event_by("ed"))) == rule
  backdated = Event { ..event_by("ed"), at: noon - 1m }
  expect refusal("ed", :manager, it => it.log.put(("now", "2"), backdated)) == rule
  expect refusal("ed", :manager, it => it.log.remove(("now", "1"))) == rule
  expect refusal("ed", :manager, it => it.past_outages.remove("past")) == rule
}

test "an outage only ends with a record in History, even if another takes its place" {
  rule = "an outage only ends with a record in History"
  expect refusal("ed", :electrician, it => {
    replace_outage(edit it)
    it.past_outages.remove("now")
  }) == rule

  expect refusal("ed", :electrician, it => {
    replace_outage(edit it)
    log_by_ed(edit it, :power_back)
  }) == rule

  expect refusal("ed", :electrician, it => {
    end_outage(edit it)
    it.past_outages.remove("now")
  }) == rule

  expect refusal("ed", :electrician, it => {
    end_outage(edit it)
    it.log.remove(("now", "2"))
  }) == rule

  (id, started_at) = each(("next", noon - 1h), ("now", noon - 1m))
  expect refusal("ed", :electrician, it => {
    it.outage = Outage { id, started_at, reading: reading_from(1m), reader_id: "ed" }
    it.log.put((id, "2"), event_by("ed", :reading(reading_from(1m))))
  }) == rule
}

test "an outage is only replaced by one that starts over 30 minutes after its last reading" {
  rule = "an outage is only replaced by one that starts over 30 minutes after its last reading"
  expect refusal("ed", :electrician, it => replace_outage(edit it), last_read: 30m + 1ms) is none
  expect refusal("ed", :electrician, it => replace_outage(edit it), last_read: 30m) == rule
  expect refusal("ed", :electrician, it => replace_outage(edit it, started_at: noon + 1h)) == rule
}

test "a record shows an outage as it ended" {
  (rule, record) = ("a record shows an outage as it ended", true_record())
  (files, mail) = (record.outcomes[0], record.outcomes[1])
  for wrong in [
    PastOutage { ..record, started_at: noon - 2h },
    PastOutage { ..record, ended_at: noon - 1m },
    PastOutage { ..record, ended_at: none },
    PastOutage { ..record, last_reading: reading_from(6m) },
    PastOutage { ..record, outcomes: [files] },
    PastOutage { ..record, outcomes: [files, Outcome { ..mail, is_still_off: true }] },
    PastOutage { ..record, outcomes: [Outcome { ..files, held: none }, mail] },
    PastOutage { ..record, outcomes: [files, Outcome { ..mail, minutes: 6 }] },
    PastOutage { ..record, outcomes: [files, Outcome { ..mail, name: "web" }] },
  ] {
    expect refusal("ed", :electrician, it => end_outage(edit it, record: wrong)) == rule
  }

  expect refusal("ed", :electrician, it => replace_outage(edit it, ended_at: noon), last_read: 31m)
    == rule
  expect refusal("ed", :electrician, it => it.past_outages.put("now", record)) == rule
  expect refusal("ed", :electrician, it => {
    end_outage(edit it)
    it.past_outages.put("made up", record)
  }) == rule
}

test "only an administrator can claim a server, and only for themselves" {
  rule = "only an administrator can claim a server, and only for themselves"
  held = claim_by("bo", "mail")
  expect refusal("bo", :administrator, it => it.claims.put("mail", held)) is none
  expect refusal("bo", :electrician, it => it.claims.put("mail", held)) == rule
  expect refusal("meg", :manager, it => it.claims.put("mail", held)) == rule
}

test "only its holder can change a claim, though a manager can release it" {
  rule = "only its holder can change a claim"
  stopped = Claim { ..claim_by("ann", "files"), stopped_at: noon }
  expect refusal("ann", :administrator, it => it.claims.put("files", stopped)) is none
  expect refusal("ann", :electrician, it => it.claims.put("files", stopped)) == rule
  expect refusal("meg", :manager, it => it.claims.put("files", stopped)) == rule
  expect refusal("meg", :manager, it => it.claims.put("files", claim_by("meg", "files"))) == rule

  expect refusal("ann", :administrator, it => it.claims.remove("files")) is none
  expect refusal("meg", :manager, it => it.claims.remove("files")) is none
  expect refusal("bo", :administrator, it => it.claims.remove("files")) == rule
}

test "a claim or a report is dated when it's made" {
  (held, other_time) = (claim_by("ann", "files"), noon + each(-1m, 1m))
  for wrong in [
    Claim { ..held, claimed_at: other_time },
    Claim { ..held, started_at: other_time },
    Claim { ..held, stopped_at: other_time },
    Claim { ..held, machine_id: "mail", claimed_at: other_time },
  ] {
    expect refusal("ann", :administrator, it => it.claims.put(wrong.machine_id, wrong))
      == "a claim or a report is dated when it's made"
  }
}

test "a claim is saved under its own server's id, so the board can't show two holders" {
  rule = "a claim is saved under its own server's id"
  expect refusal("bo", :administrator, it => it.claims.put("mail", claim_by("bo", "files"))) == rule
  expect refusal("ann", :administrator, it => it.claims.put("files", claim_by("ann", "mail")))
    == rule
}

test "a claimed server is in the plan" {
  rule = "a claimed server is in the plan"
  expect refusal("bo", :administrator, it => it.claims.put("web", claim_by("bo", "web"))) == rule
  expect refusal("bo", :manager, it => { it.plan = Plan { machines: [machine("mail", 5)] } })
    == rule
  expect refusal("bo", :manager, it => { it.plan = Plan { machines: [machine("files", 3)] } })
    is none
}

test "claims end with their outage" {
  expect refusal("ed", :electrician, it => {
    end_outage(edit it)
    it.claims.put("files", claim_by("ann", "files"))
  }) == "claims end with their outage"

  expect refusal("ed", :electrician, it => {
    replace_outage(edit it)
    it.claims.put("files", claim_by("ann", "files"))
  }, last_read: 31m) == "claims end with their outage"
}
