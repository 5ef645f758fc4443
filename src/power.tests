import tasks
import server/scenarios { TestClient, anonymous, wait }
import ./board
import ./helpers/requests { cut_power, live_outage, power_back, reading, restore_power }
import ./main { play }
import ./people { invited }

test "an older reading that's entered late is logged, and changes nothing else" with scenarios {
  play(() => {
    ed = invited("ed", :electrician)
    expect ed.send(reading(40, ago: 5m)) is :followed
    expect ed.send(reading(each(10, 90), ago: 6m)) is :outdated
    outage = live_outage(ed)
    expect outage.reading.minutes == 40 and outage.log[0].what is :outdated_reading(_)
    expect ed.send(reading(50, ago: 4m)) is :followed and live_outage(ed).reading.minutes == 50
  })
}

test "of two readings from the same instant the lower counts, whichever comes first"
    with scenarios {
  play(() => {
    (ed, read_at) = (invited("ed", :electrician), Clock.now().round_down(1s) - 1m)
    (first, second) = each((30, 31), (31, 30))
    expect ed.send(Server.power.enter_reading(none, first, read_at, none)) is :followed
    expect ed.send(Server.power.enter_reading(none, second, read_at, none))
      == if second == 30 { :followed } else { :outdated }
    expect live_outage(ed).reading.minutes == 30
  })
}

test "people who report at once share one outage, which follows the newest reading" with scenarios {
  play(() => {
    crew = ["ed", "flo", "gus"].map(name => invited(name, :electrician))
    simulate(only: [], () => {
      _ = tasks.map_index(crew.size, i => crew[i].post_call(reading(30 + i, ago: 1m * i)))
    })

    outage = live_outage(crew[0])
    expect outage.reading.minutes == 30 and outage.reader == "ed" and outage.log.size == 3
  })
}

test "a reading can't be dated in the future, or days ago" with scenarios {
  play(() => {
    ed = invited("ed", :electrician)
    expect ed.send(reading(40, ago: each(-1m, -9_000h))) fails e and e.message.contains("future")
    expect ed.send(reading(40, ago: 25h)) fails e and e.message.contains("over a day old")

    // A clock that's slightly fast doesn't block the reading that comes next.
    expect ed.send(reading(40, ago: -20s)) is :followed
    wait(1s)
    expect ed.send(reading(45)) is :followed
  })
}

test "a reading is saved once, even if the server crashes or its disk fails" with scenarios {
  play(() => {
    ed = invited("ed", :electrician)
    (same_call, entered) = (ed.with_header("idempotency-key", "first"), reading(40))
    _ = simulate(() => same_call.post_call(entered))
    expect same_call.send(entered) is :followed and live_outage(ed).log.size == 1
  })
}

test "what was meant for an outage that's over doesn't start or end another" with scenarios {
  play(() => {
    ed = invited("ed", :electrician)
    first = cut_power(ed, 40)
    wait(5m)
    ed.send(power_back(ed, first))
    wait(1s)
    expect ed.send(reading(35, outage_id: first)) fails e and e.message.contains("reported back")
    expect ed.send(reading(37, ago: 2m)) fails e and e.message.contains("reported back")

    second = cut_power(ed, 30)
    expect ed.send(power_back(ed, first)) fails e and e.message.contains("is over")
    expect live_outage(ed).id == second and live_outage(ed).log.size == 1

    // This is from after the first outage, but during the second.
    wait(5m)
    ed.send(power_back(ed, second))
    expect ed.send(reading(27, ago: 2m)) fails e and e.message.contains("reported back")
  })
}

test "a reading that's sent as the power is reported back keeps the countdown, or is refused"
    with scenarios {
  play(() => {
    (ed, flo) = (invited("ed", :electrician), invited("flo", :electrician))
    id = cut_power(ed, 30)
    wait(1m)
    (ending, reading_again) = (power_back(ed, id), reading(12, outage_id: id))
    simulate(only: [], () => {
      [is_over, is_followed] = tasks.map_index(2, i => {
        (if i == 0 { ed.post_call(ending) } else { flo.post_call(reading_again) }).status() == 200
      }) else never

      expect is_over != is_followed
      expect ed.send(Server.board.current()).outage?.reading.minutes
        == if is_over { none } else { some(12) }
    })
  })
}

test "an observer can only watch, and a visitor can't even do that" with scenarios {
  play(() => {
    (id, olive) = (cut_power(invited("ed", :electrician), 40), invited("olive"))
    expect live_outage(olive).id == id
    expect olive.send(reading(5)) fails e and e.kind is :forbidden
    expect olive.send(power_back(olive, id)) fails e and e.kind is :forbidden
    expect anonymous().send(Server.board.current()) fails e and e.kind is :signed_out
    expect anonymous().send(reading(5)) fails e and e.kind is :signed_out
  })
}

type Minutes = Int where 0 <= it <= 4

// How long each outage lasts, and how long the power then stays on.
type Outages = List<(Minutes, Minutes)> where 1 <= it.size <= 2

test "someone is only told to send a reading again if it's then accepted" (
  outages: Outages,
  age: Minutes,
  saw_an_outage: Bool,
) with scenarios {
  play(() => {
    ed = invited("ed", :electrician)
    var ids = List<Text>(), back_at = Clock.now()
    for (off_for, on_for) in outages {
      ids.push(cut_power(ed, 30))
      wait(1m * off_for)
      restore_power(ed)
      back_at = Clock.now()
      wait(1m * on_for + 1s)
    }

    read_at = Clock.now() - 1m * age
    seen = if saw_an_outage { ids.first() } else { none }
    advice = refusal_of(ed, seen, read_at) else {
      expect read_at > back_at and not saw_an_outage
      return
    }

    if advice.contains("send this again") {
      expect refusal_of(ed, none, read_at) is none
    } else {
      expect advice.contains("read the display again") and read_at < back_at
      expect refusal_of(ed, none, Clock.now()) is none
    }
  })
}

fn refusal_of(client: TestClient, outage_id: Text?, read_at: Moment) -> Text? {
  _ = client.send(Server.power.enter_reading(outage_id, 14, read_at, none)) catch refusal {
    return refusal.message
  }

  none
}
