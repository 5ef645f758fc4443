// These break each rule on purpose, as state.tests does.
import ../share/battery { Reading }
import ../share/plan { Plan, machine }
import ../share/progress { Claim }
import ../share/restart_order { RestartClaim }
import ./outage_rows { Outage, Outcome, PastOutage, Restart }
import ./state {
  claim_by, end_outage, event_by, noon, refusal_from, replace_outage, sample_state, true_record,
}

const accepted: Text? = none
const off = Listing { condition: :off }
const unsure = Listing { condition: :unsure }

fn held_by(holder_id: Str, back_up_at: Moment? = none) -> Listing {
  held = RestartClaim { holder_id, claimed_at: noon, back_up_at }
  Listing { condition: :off, was_claimed: true, held }
}

// Both servers are off, and Ann has claimed Files.
fn open_list(opened_ago: Duration = 5m) -> State {
  var sample = State {
    plan: Plan { machines: [machine("files", 3), machine("mail", 5)] },
    restart: Restart { outage_id: "past", opened_at: noon - opened_ago },
  }

  sample.listed.put("files", held_by("ann"))
  sample.listed.put("mail", off)
  sample.restart_log.put(("past", "1"), event_by("ed"))
  sample
}

// The outage of state.tests, with a row for Mail.
fn outage_with(row: Listing, last_read: Duration = 5m) -> State {
  var sample = sample_state(last_read)
  sample.listed.put("mail", row)
  sample
}

fn fail_again(edit current: State, files: Listing = unsure, mail: Listing = off) {
  reading = Reading { minutes: 20, read_at: noon }
  current.restart = none
  current.outage = Outage { id: "next", started_at: noon, reading, reader_id: "ed" }
  current.log.put(("next", "2"), event_by("ed", :reading(reading)))
  current.listed.put("files", files)
  current.listed.put("mail", mail)
}

fn on_list(user_id: Str, role: Role, make_edit: fn(edit State)) -> Text? {
  refusal_from(open_list(), user_id, role, make_edit)
}

const only_if_stopped =
  "a server is only taken for off if it was reported stopped, and not claimed since"

test "a server is only listed as off if it was reported stopped, with battery left" {
  (stopped_at, last_read, expected) = each<(Moment?, Duration, Text?)>(
    (some(noon), 39m, none),
    (some(noon), 40m, some(only_if_stopped)),
    (none, 39m, some(only_if_stopped)),
  )
  var before = sample_state(last_read)
  held = Claim { ..claim_by("ann", "files"), stopped_at }
  before.claims.put("files", held)
  record = PastOutage {
    ..true_record(),
    last_reading: before.outage?.reading else never,
    outcomes: [Outcome { name: "files", minutes: 3, held }, true_record().outcomes[1]],
  }

  expect refusal_from(before, "ed", :electrician, it => {
    end_outage(edit it, record: record)
    it.restart = Restart { outage_id: "now", opened_at: noon }
    it.listed.put("files", off)
  }) == expected
}

test "a server that has been claimed, or counts as running, can't be taken for off again" {
  expect on_list("ann", :administrator, it => it.listed.put("files", off)) == only_if_stopped
  expect on_list("ed", :electrician, it => fail_again(edit it, files: off)) == only_if_stopped
  expect refusal_from(sample_state(5m), "ed", :manager, it => it.listed.put("mail", off))
    == only_if_stopped
}

test "a server is only still off within 30 minutes of the power coming back" {
  expect refusal_from(open_list(opened_ago: 30m), "ed", :electrician, it => fail_again(edit it))
    is none
  late = open_list(opened_ago: 30m + 1ms)
  expect refusal_from(late, "ed", :electrician, it => fail_again(edit it))
    == "a server is only still off within 30 minutes of the power coming back"
  expect refusal_from(late, "ed", :electrician, it => fail_again(edit it, mail: unsure)) is none
}

test "a listed server is never forgotten" {
  rule = "a listed server is never forgotten"
  expect on_list("meg", :manager, it => it.listed.remove("mail")) == rule
  expect on_list("ann", :administrator, it => it.listed.remove("files")) == rule
  expect on_list("ed", :electrician, it => {
    fail_again(edit it)
    it.listed.remove("files")
  }) == rule

  for (role, expected) in [(Role.administrator, some(rule)), (Role.manager, accepted)] {
    expect on_list("bo", role, it => {
      it.restart_log.put(("past", "2"), event_by("bo", :all_running))
      it.restart = none
      it.listed.clear()
    }) == expected
  }
}

test "during an outage, a server is only forgotten by a report that it's running, or a new failure" {
  rule: Text = "a listed server is never forgotten"
  for (row, role, name, expected) in [
    (off, Role.administrator, "mail", accepted),
    (off, Role.administrator, "files", some(rule)),
    (off, Role.electrician, "mail", some(rule)),
    (unsure, Role.administrator, "mail", some(rule)),
  ] {
    expect refusal_from(outage_with(row), "bo", role, it => {
      it.log.put(("now", "2"), event_by("bo", :machine(:running, name)))
      it.listed.remove("mail")
    }) == expected
  }

  expect refusal_from(outage_with(unsure), "ed", :electrician, it => {
    end_outage(edit it)
    it.listed.clear()
  }) == rule

  expect refusal_from(outage_with(unsure, last_read: 31m), "ed", :electrician, it => {
    replace_outage(edit it)
    it.listed.clear()
  }) is none
}

test "only its holder can make or change a claim on the list, though a manager can release it" {
  rule: Text? = some("only its holder can make or change a claim on the restart list")
  released = Listing { ..off, was_claimed: true }
  for (user_id, role, id, row, expected) in [
    ("bo", Role.administrator, "mail", held_by("bo"), accepted),
    ("bo", Role.electrician, "mail", held_by("bo"), rule),
    ("meg", Role.manager, "mail", held_by("bo"), rule),
    ("meg", Role.manager, "files", held_by("meg"), rule),
    ("ann", Role.administrator, "files", held_by("ann", back_up_at: noon), accepted),
    ("ann", Role.administrator, "files", held_by("ann", back_up_at: noon - 1m), rule),
    ("meg", Role.manager, "files", held_by("ann", back_up_at: noon), rule),
    ("ann", Role.administrator, "files", released, accepted),
    ("meg", Role.manager, "files", released, accepted),
    ("bo", Role.administrator, "files", released, rule),
  ] {
    expect on_list(user_id, role, it => it.listed.put(id, row)) == expected
  }
}

test "a list keeps its outage and its time, and an observer can't touch it" {
  for wrong in [
    Restart { outage_id: "past", opened_at: noon },
    Restart { outage_id: "other", opened_at: noon - 5m },
  ] {
    expect on_list("meg", :manager, it => { it.restart = wrong })
      == "a restart list opens as its outage ends"
  }

  expect on_list("olive", :observer, it => it.listed.put("mail", unsure))
    == "an observer can't report on the power"
}

test "a restart's log is only added to" {
  rule = "a restart's log is only added to"
  expect on_list("ed", :manager, it => it.restart_log.put(("past", "2"), event_by("ed"))) is none
  expect on_list("bo", :manager, it => it.restart_log.put(("past", "2"), event_by("ed"))) == rule
  expect on_list("bo", :manager, it => it.restart_log.put(("past", "1"), event_by("bo"))) == rule
  expect on_list("ed", :manager, it => it.restart_log.put(("other", "2"), event_by("ed"))) == rule
  expect on_list("ed", :manager, it => it.restart_log.remove(("past", "1"))) == rule
}

test "a listed server is in the plan, and its list is open unless there's an outage" {
  rule = "a listed server is in the plan, and its list is open unless there's an outage"
  expect on_list("meg", :manager, it => it.listed.put("web", unsure)) == rule
  expect on_list("meg", :manager, it => { it.plan = Plan { machines: [machine("mail", 5)] } })
    == rule
  expect on_list("meg", :manager, it => { it.restart = none }) == rule
  expect on_list("ed", :electrician, it => {
    fail_again(edit it)
    it.restart = open_list().restart
    it.listed.put("files", held_by("ann"))
  }) == rule
}

test "a list's claims end with it, and a server that's still off has none" {
  rule = "a list's claims end with it, and a server that's still off has none"
  files =
    each(Listing { ..held_by("ann"), condition: :unsure }, Listing { ..off, was_claimed: true })
  expect on_list("ed", :electrician, it => fail_again(edit it, files: files)) == rule
  expect refusal_from(
    outage_with(off),
    "bo",
    :administrator,
    it => it.claims.put("mail", claim_by("bo", "mail")),
  ) == rule
}
