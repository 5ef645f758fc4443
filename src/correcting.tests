// Correcting a reading, through the server.
import tasks
import server/scenarios { TestClient, anonymous, checkpoint, kill, start, wait }
import ../share/receipts { Answer }
import ./account { signed_in }
import ./helpers/requests {
  conditions, correction, live_outage, make_observer, power_back, restore_power, stop,
}
import ./helpers/scenes { Scene, at, mistyped_scene, read_battery, wait_until }
import ./history
import ./main { play }
import ./people { invited }
import ./power

with scenarios

// Who made each correction on the board, and from what to what, oldest first.
fn corrections(client: TestClient) -> List<Text> {
  live_outage(client).log.reversed().filter_map(entry => {
    :correction(_, was, minutes) = entry.what else return none
    some("{entry.who} {was.minutes} to {minutes}")
  })
}

fn runs_out(client: TestClient) -> Moment { live_outage(client).reading.empty_at() }

test "a correction moves the countdown and is logged, and nothing else changes" {
  play(() => {
    Scene { ann, ed, room, .. } = mistyped_scene()
    stop(ann, room.files)
    (before, since) = (live_outage(ed), checkpoint())
    expect ed.send(correction(ed, 24))
    wait(1m)
    kill()
    start([])

    after = live_outage(ed)
    expect after.reading == Reading { minutes: 24, read_at: at("09:05:00") }
    expect (after.id, after.started_at, after.claims)
      == (before.id, before.started_at, before.claims)
    expect corrections(ed) == ["ed 4 to 24"] and after.log[1..] == before.log
    expect since.outgoing_calls("MAIL").is_empty()
  })
}

test "only its sender, while they may enter readings, or a manager can correct a reading" {
  play(() => {
    Scene { ann, ed, .. } = mistyped_scene()
    correcting = correction(ed, 24)
    make_observer("ed")
    for client in [ann, invited("flo", :electrician), invited("olive"), copy ed] {
      expect client.send(correcting) fails e and e.kind is :forbidden
    }

    expect anonymous().send(correcting) fails e and e.kind is :signed_out
    expect runs_out(ed) == at("09:09:00") and corrections(ed).is_empty()

    expect signed_in("manager").send(correcting)
    expect runs_out(ed) == at("09:29:00") and corrections(ed) == ["Manager 4 to 24"]
    expect live_outage(ed).reader == "ed"
  })
}

test "a reading can be corrected again, and the number that it already has does nothing" {
  play(() => {
    ed = mistyped_scene().ed
    before = live_outage(ed)
    expect ed.send(correction(ed, 4)) and live_outage(ed) == before
    expect signed_in("manager").send(correction(ed, 42)) and runs_out(ed) == at("09:47:00")
    for _ in 0..2 {
      expect ed.send(correction(ed, 24)) and runs_out(ed) == at("09:29:00")
    }

    expect ed.send(correction(ed, 4)) and runs_out(ed) == at("09:09:00")
    expect corrections(ed) == ["Manager 4 to 42", "ed 42 to 24", "ed 24 to 4"]
  })
}

test "a correction that's held up doesn't replace a number that its sender hasn't seen" {
  play(() => {
    ed = mistyped_scene().ed
    (held_up, agreeing) = (correction(ed, 42), correction(ed, 24))
    expect signed_in("manager").send(correction(ed, 24))
    expect ed.send(held_up) fails e and e.message.contains("just been corrected to 24 min")
    expect ed.send(agreeing) and corrections(ed) == ["Manager 4 to 24"]
  })
}

test "correcting an older reading leaves the countdown on the newer one" {
  play(() => {
    ed = mistyped_scene().ed
    minutes = each(0, 24)
    correcting = correction(ed, minutes)
    read_battery(ed, 23, "09:06:00")
    expect not ed.send(correcting) and corrections(ed) == ["ed 4 to {minutes}"]
    expect live_outage(ed).reading == Reading { minutes: 23, read_at: at("09:06:00") }
  })
}

test "of two readings from one instant, the lower counts after a correction too" {
  play(() => {
    Scene { ann, ed, outage_id, .. } = mistyped_scene()
    read_battery(ann, 23, "09:05:00")
    anns = live_outage(ann).log[0].id
    expect not ed.send(correction(ed, 24))
    expect (runs_out(ed), live_outage(ed).reader) == (at("09:28:00"), "ann")
    expect live_outage(ed).reading_id == anns

    expect not ann.send(correction(ann, 32))
    expect (runs_out(ed), live_outage(ed).reader) == (at("09:29:00"), "ed")

    seen = Seen.of(Reading { minutes: 32, read_at: at("09:05:00") })
    expect ann.send(Server.correcting.correct_reading(outage_id, anns, seen, 22))
    expect (runs_out(ed), live_outage(ed).reader) == (at("09:27:00"), "ann")
  })
}

test "only a reading of the outage that's going on can be corrected" {
  play(() => {
    Scene { ed, outage_id, .. } = mistyped_scene()
    (manager, outage) = (signed_in("manager"), live_outage(ed))
    (seen, reading_line, claim_line) = (Seen.of(outage.reading), outage.log[0].id, outage.log[1].id)
    for id in [claim_line, ""] {
      expect manager.send(Server.correcting.correct_reading(outage_id, id, seen, 24)) fails e
        and e.kind is :not_found
    }

    late = correction(ed, each(4, 24))
    wait(31m)
    answer = Answer { last: outage.reading, choice: :new_failure }
    _ = ed.send(Server.power.enter_reading(outage_id, 30, Clock.now(), answer))
    next = live_outage(ed)
    expect ed.send(late) fails e and e.message.contains("That outage is over")
    expect ed.send(Server.correcting.correct_reading(next.id, reading_line, seen, 24)) fails e
      and e.kind is :not_found
    expect live_outage(ed) == next
  })
}

test "the restart list and the report go by the corrected reading, and a late correction is refused" {
  play(() => {
    Scene { ann, ed, room, outage_id, .. } = mistyped_scene()
    _ = ed.send(correction(ed, 24))
    late = correction(ed, 25)
    stop(ann, room.dispatch)
    wait_until("09:12:00")
    restore_power(ed)
    expect conditions(ed) == ["Dispatch off"]
    expect ed.send(late) fails e and e.message.contains("That outage is over")

    report = ed.send(Server.history.report(outage_id))
    expect report.log.count(entry => entry.what is :correction(_, _, _)) == 1
    expect report.battery_left.map(left => left / 1m) == 16
  })
}

// Ed has sent 4, and there's nothing else.
fn lone_reading() -> TestClient {
  ed = invited("ed", :electrician)
  read_battery(ed, 4, "09:00:00")
  ed
}

test "of two corrections at once one is saved, and a reading that's sent with them is followed" {
  play(() => {
    (ed, manager, flo) = (lone_reading(), signed_in("manager"), invited("flo", :electrician))
    (eds, managers) = (correction(ed, 24), correction(ed, 42))
    newer = Server.power.enter_reading(none, 23, at("09:00:01"), none)
    wait(1s)
    simulate(only: [], () => {
      replies = tasks.map_index(3, i => match i {
        0 => ed.post_call(eds)
        1 => manager.post_call(managers)
        else => flo.post_call(newer)
      })

      expect replies.map(reply => reply.status()).sorted() == [200, 200, 400]
      expect replies.count(reply => reply.body.contains("has just been corrected")) == 1
      expect runs_out(ed) == at("09:23:01")
      expect corrections(ed)
        == [if replies[0].status() == 200 { "ed 4 to 24" } else { "Manager 4 to 42" }]
    })
  })
}

test "a correction that's sent as the power is reported back keeps the countdown, or is refused" {
  play(() => {
    (ed, flo) = (lone_reading(), invited("flo", :electrician))
    id = live_outage(ed).id
    (ending, correcting) = (power_back(flo, id), correction(ed, 24))
    simulate(only: [], () => {
      [is_over, is_corrected] = tasks.map_index(2, i => {
        (if i == 0 { flo.post_call(ending) } else { ed.post_call(correcting) }).status() == 200
      }) else never

      expect is_over != is_corrected
      if is_over {
        expect ed.send(Server.history.report(id)).log.size == 2
      } else {
        expect corrections(ed) == ["ed 4 to 24"]
      }
    })
  })
}

test "a correction is saved once, even if the server crashes or its disk fails" {
  play(() => {
    ed = lone_reading()
    (same_call, correcting) = (ed.with_header("idempotency-key", "first"), correction(ed, 24))
    _ = simulate(() => same_call.post_call(correcting))
    expect (live_outage(ed).reading.minutes == 24) == (corrections(ed) == ["ed 4 to 24"])
    expect same_call.send(correcting) and corrections(ed) == ["ed 4 to 24"]
  })
}
