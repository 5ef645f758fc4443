import calls { Seen }
import server/access_test { Customer }
import server/scenarios { TestClient, anonymous }
import server/two_worlds
import ../share/progress { Claim }
import ../share/restart_order { RestartClaim }
import ./account { signed_in }
import ./helpers/requests {
  add_machine, bring_up, correction, cut_power, edit_machine, power_back, reading, releasing,
  remove_machine, seen_claim, stop, take_on, undoing,
}
import ./main { play }
import ./people { id_of, invited }
import ./planning { Details }
import ./restart
import ./shutdown

// This finds each export by itself, and fails if a role can use one that isn't listed for it.
test "each role can use only its own routes" with scenarios {
  set_time_limit(5m)
  access_test.run(play, set_up_users, [
    :shared("/_calls/planning/current"),
    :shared("/_calls/board/current"),
    :shared("/_calls/history/*"),
  ])
}

const not_for_observers = """
  /_calls/* except /_calls/account/* /_calls/reset/* /_calls/session /_calls/sign_out
  /_calls/board/* /_calls/history/* /_calls/planning/current
  """

const only_for_managers = """
  /_calls/people/* except /_calls/people/list /_calls/people/invite /_calls/people/withdraw
  /_calls/people/set_disabled
  """

// This is called for each of two users, on one server. If the test can't make an export work, it
// prints a line to add here, and a release waits for that.
fn set_up_users(name: Str) -> Customer {
  (observer, signed_out, manager) = (invited(name), invited("old-{name}"), signed_in("manager"))
  expect signed_out.post("/_calls/sign_out", "").status() == 204
  electrician = invited("site-{name}", :electrician)
  administrator = invited("city-{name}", :administrator)
  leaver = invited("left-{name}", :administrator)
  removal = manager.new_call(Server.people.set_disabled(id_of(manager, "left-{name}"), true))
  set_up_outage(manager, name)

  Customer {
    people: [copy observer],
    staff: [copy manager, copy administrator],
    staff_only: [
      "/_calls/correcting/*",
      "/_calls/people/*",
      "/_calls/power/*",
      "/_calls/restart/*",
      "/_calls/shutdown/*",
      "/_calls/planning/* except /_calls/planning/current",
    ],
    refused: [
      (signed_out, "/_calls/account/me /_calls/board/* /_calls/history/* /_calls/planning/*"),
      (observer, not_for_observers),
      (electrician, "{not_for_observers} /_calls/correcting/* /_calls/power/*"),
      (administrator, only_for_managers),
      (administrator, "/_calls/restart/confirm_all_running"),
    ],
    leavers: [(leaver, removal)],
  }
}

// Everyone shares one plan, and a restart list's mail names its servers. So the user's name, by
// which the test knows a leak, goes only in a server's instructions.
fn add_own_machine(manager: TestClient, name: Str, waits_for: List<Text>) -> Text {
  manager.send(Server.planning.add(Details {
    name: "Server {manager.send(Server.planning.current()).machines.size}",
    minutes: 5,
    waits_for,
    instructions: "ssh {name} poweroff",
    start_instructions: "ipmi {name} poweron",
  }))
}

// Leaves one outage over, with its restart, and another going on.
fn set_up_outage(manager: TestClient, name: Str) {
  first = add_own_machine(manager, name, [])
  _ = add_own_machine(manager, name, [first])
  remove_machine(manager, add_own_machine(manager, name, []))
  ended = cut_power(manager, 0)
  manager.send(power_back(manager, ended))
  bring_up(manager, first, even_out_of_turn: true)
  manager.send(undoing(manager, first))
  manager.send(releasing(manager, first))
  manager.send(Server.restart.confirm_all_running(ended))

  _ = manager.send(reading(25, outage_id: cut_power(manager, 30)))
  _ = manager.send(correction(manager, 26))
  take_on(manager, first)
  manager.send(Server.shutdown.report_started(seen_claim(manager, first), false))
  stop(manager, first)
  manager.send(Server.shutdown.undo(seen_claim(manager, first)))
}

// The test above lets a `:shared` route send anything. Those below play a scene twice, changing
// only a secret, and fail if any route then sends an outsider something different.

test "only administrators can tell what someone's email address is" with scenarios {
  set_time_limit(5m)
  two_worlds.run(play, worlds => {
    (manager, ed) = (signed_in("manager"), invited("ed", :electrician))
    _ = worlds.secretly_either(
      owner: manager,
      outsiders: [copy ed, anonymous()],
      () => manager.post_call(Server.people.invite("Ann", "ann@example.com", :observer)),
      () => manager.post_call(Server.people.invite("Ann", "amy@example.com", :observer)),
    )
    try_an_outage(ed, add_machine(manager, "Files", 3, []))
  })
}

test "only administrators can tell what a server's instructions say" with scenarios {
  set_time_limit(5m)
  two_worlds.run(play, worlds => {
    (manager, ed) = (signed_in("manager"), invited("ed", :electrician))
    files = Details { name: "Files", minutes: 3 }
    _ = worlds.secretly_either(
      owner: manager,
      outsiders: [copy ed, anonymous()],
      () => manager.post_call(Server.planning.add(Details {
        ..files,
        instructions: "ssh root@a",
        start_instructions: "wake a",
      })),
      () => manager.post_call(Server.planning.add(Details {
        ..files,
        instructions: "ssh root@b",
        start_instructions: "wake b",
      })),
    )
    try_an_outage(ed, ed.send(Server.planning.current()).machines[0].id)
  })
}

// privacy.stet doesn't cover a write that copies them, as into the log or an outage's record.
test "instructions that are written during an outage stay out of its log and its report"
    with scenarios {
  set_time_limit(5m)
  two_worlds.run(play, worlds => {
    (manager, ed) = (signed_in("manager"), invited("ed", :electrician))
    _ = cut_power(ed, 30)
    first = Details {
      name: "Files",
      minutes: 3,
      instructions: "ssh root@a",
      start_instructions: "wake a",
    }

    second = Details { ..first, instructions: "ssh root@b", start_instructions: "wake b" }
    _ = worlds.secretly_either(
      owner: manager,
      outsiders: [copy ed, anonymous()],
      () => manager.post_call(Server.planning.add(first)),
      () => manager.post_call(Server.planning.add(second)),
    )

    id = ed.send(Server.planning.current()).machines[0].id
    edit_machine(manager, id, it => { it.minutes = 4 })
    stop(manager, id)
    try_an_outage(ed, id)
  })
}

// Makes the calls whose arguments two_worlds can't make up.
fn try_an_outage(electrician: TestClient, machine_id: Str) {
  outage_id = cut_power(electrician, 30)
  seen = Seen.of(Claim { machine_id, holder_id: "", claimed_at: Moment.epoch() })
  seen_listed = Seen.of(RestartClaim { holder_id: "", claimed_at: Moment.epoch() })
  for call in [
    Server.shutdown.claim_machine(outage_id, machine_id),
    Server.shutdown.report_started(seen, true),
    Server.shutdown.report_stopped(seen, true),
    Server.shutdown.undo(seen),
    Server.shutdown.release(seen),
    Server.shutdown.report_running(outage_id, machine_id),
    Server.restart.claim_machine(outage_id, machine_id),
    Server.restart.report_back_up(outage_id, machine_id, seen_listed, true),
    Server.restart.undo(outage_id, machine_id, seen_listed),
    Server.restart.release(outage_id, machine_id, seen_listed),
    Server.restart.confirm_all_running(outage_id),
  ] {
    expect electrician.send(call) fails e and e.kind is :forbidden
  }

  _ = electrician.send(correction(electrician, 29))
  electrician.send(power_back(electrician, outage_id))
}
