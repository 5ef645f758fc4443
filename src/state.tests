// These tests break each rule in `State.rules` on purpose. The mutations never do, so nothing else
// would notice if a rule were weakened or removed.
import ../share/battery { Reading }
import ./outage_rows { Happening }

const noon = Moment.epoch() + 12h

fn reading_from(ago: Duration) -> Reading { Reading { minutes: 40, read_at: noon - ago } }

fn follow_reading(edit current: State, ago: Duration) {
  current.outage = Outage {
    id: "now",
    started_at: noon - 1h,
    reading: reading_from(ago),
    reader_id: "ed",
  }
}

fn event_by(user_id: Str, what: Happening = :power_back) -> Event {
  Event { at: noon, user_id, what }
}

fn claim_by(holder_id: Str, machine_id: Str) -> Claim {
  Claim { machine_id, holder_id, claimed_at: noon }
}

// One outage is over. Another has a reading from five minutes ago, and Ann has claimed a server.
fn sample_state() -> State {
  var sample = State {}
  follow_reading(edit sample, 5m)
  sample.claims.insert("files", claim_by("ann", "files"))
  sample.log.insert(("now", "1"), event_by("ed"))
  sample.past_outages.insert("past", PastOutage {
    started_at: noon - 3h,
    ended_at: noon - 2h,
    last_reading: reading_from(3h),
    outcomes: [],
  })

  sample
}

// Returns whether the rules let this person make this edit to the sample, at noon.
fn is_allowed(user_id: Str, role: Role, make_edit: fn(edit State)) -> Bool {
  before = sample_state()
  var after = copy before, tx = saved_state.fake_tx(user_id, noon, role.rank)
  make_edit(edit after)
  saved_state.run_rules(before, after, edit tx)
  tx.broken_rule is none
}

test "only an administrator can set someone else's name" {
  expect is_allowed("ann", :observer, current => current.names.put("ann", "Ann"))
  expect not is_allowed("bo", :observer, current => current.names.put("ann", "Ann"))
  expect is_allowed("bo", Role.administrator, current => current.names.put("ann", "Ann"))
}

test "only an administrator can change the plan" {
  role = each(Role.electrician, Role.administrator)
  expect is_allowed("ann", role, current => { current.plan = Plan { margin: 5 } })
    == (role is :administrator)
  stored = Private("administrators", Instructions { text: "Pull the plug." })
  expect is_allowed("ann", role, current => current.instructions.put("files", stored))
    == (role is :administrator)
}

test "an observer can't report on the power" {
  role = each(Role.observer, Role.electrician)
  expect is_allowed("ed", role, current => follow_reading(edit current, 1m))
    == (role is :electrician)
  expect is_allowed("ed", role, current => { current.outage = none }) == (role is :electrician)
}

test "the countdown follows the newest reading, which isn't in the future" {
  expect not is_allowed("ed", :manager, current => follow_reading(edit current, each(6m, -1s)))
  ignored = event_by("ed", :outdated_reading(reading_from(1m)))
  expect not is_allowed("ed", :manager, current => current.log.put(("now", "2"), ignored))
}

test "the record of an outage is only added to" {
  expect is_allowed("ed", :manager, current => current.log.put(("now", "2"), event_by("ed")))
  expect not is_allowed("bo", :manager, current => current.log.put(("now", "2"), event_by("ed")))
  expect not is_allowed("bo", :manager, current => current.log.put(("now", "1"), event_by("bo")))
  expect not is_allowed("ed", :manager, current => current.log.put(("past", "2"), event_by("ed")))
  backdated = Event { ..event_by("ed"), at: noon - 1m }
  expect not is_allowed("ed", :manager, current => current.log.put(("now", "2"), backdated))
  expect not is_allowed("ed", :manager, current => current.log.remove(("now", "1")))
  expect not is_allowed("ed", :manager, current => current.past_outages.remove("past"))
}

test "only an administrator can claim a server, and only for themselves" {
  held = claim_by("bo", "mail")
  expect is_allowed("bo", :administrator, current => current.claims.put("mail", held))
  expect not is_allowed("bo", :electrician, current => current.claims.put("mail", held))
  expect not is_allowed("meg", :manager, current => current.claims.put("mail", held))
}

test "only its holder can change a claim, though a manager can release it" {
  stopped = Claim { ..claim_by("ann", "files"), stopped_at: noon }
  expect is_allowed("ann", :administrator, current => current.claims.put("files", stopped))
  expect not is_allowed("meg", :manager, current => current.claims.put("files", stopped))
  expect not is_allowed(
    "meg",
    :manager,
    current => current.claims.put("files", claim_by("meg", "files")),
  )

  expect is_allowed("ann", :administrator, current => current.claims.remove("files"))
  expect is_allowed("meg", :manager, current => current.claims.remove("files"))
  expect not is_allowed("bo", :administrator, current => current.claims.remove("files"))
}
