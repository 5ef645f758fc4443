// A reading that comes long after the last one, when nobody has said that the power was back.
import calls { ExportCall }
import tasks
import test_tabs { css }
import server/scenarios { Checkpoint, checkpoint, wait }
import ../share/battery { Reading }
import ../share/receipts { Answer, Question, Receipt }
import ./board { LiveOutage }
import ./helpers/requests { live_outage, power_back, reading }
import ./helpers/scenes { Scene, at, forgotten_scene, wait_until }
import ./helpers/tabs { age_field, deadlines_on, log_on, minutes_field, runs_out_at, send_reading }
import ./history
import ./main { play }
import ./power
import ./shutdown

with scenarios

fn each_administrator_was_mailed_once(since: Checkpoint) -> Bool {
  wait(1m)
  since.outgoing_calls("MAIL").size == 3
    and ["ann", "bo", "manager"].all(name => since.outgoing_calls("MAIL {name}@").size == 1)
}

const question = "Is this a new power failure?"
const joined = "Your reading joined the outage that's going on."

test "a reading that comes the next day doesn't join the old outage unasked" {
  play(() => {
    ed = forgotten_scene().ed
    before = live_outage(ed)
    wait(20h)
    _ = ed.send(reading(40, outage_id: each(none, some(before.id))))
    expect live_outage(ed) == before
  })
}

test "a new power failure starts afresh, and sends the old outage to History" with test_tabs {
  play(() => {
    ed = forgotten_scene().ed
    (outage, mail) = (live_outage(ed), checkpoint())
    wait_until("14:00:01", day: 4)
    tab = ed.open_tab("/")
    tab.type(age_field, "2")
    send_reading(tab, "40")
    expect tab.is_visible(question)
    expect tab.is_visible("The last reading was taken on Mar 1, 2027 at 09:00.")
    wait(1m)
    expect live_outage(ed) == outage and mail.outgoing_calls("MAIL").is_empty()

    tab.click("New power failure")
    expect runs_out_at(tab, "14:38") and tab.value(minutes_field) == ""
    expect tab.has_text(css(".toast"), "The countdown now follows your reading.")
    expect live_outage(ed).claims.is_empty() and deadlines_on(tab)[0] == "Start by 14:18"
    expect tab.has_text(css("main"), "0 of 4")
    expect log_on(tab) == ["ed entered 40 min, read at 13:58."]
    expect each_administrator_was_mailed_once(mail)

    tab.click("History")
    expect tab.texts(css("tbody tr")) == ["Mar 1, 2027 at 09:00 End not reported 1 of 4"]
    tab.click("Mar 1, 2027 at 09:00")
    expect tab.texts(css(".stats dd")) == ["End not reported", "1 of 4"]
    expect tab.texts(css("tbody tr")) == [
      "Dispatch ann 09:00 4 min Not timed",
      "Files Nobody Not stopped 3 min Not timed",
      "Database Nobody Not stopped 10 min Not timed",
      "Storage Nobody Not stopped 6 min Not timed",
    ]
    expect log_on(tab).last()
      == "ed closed this outage, since there was a new power failure on Mar 4, 2027 at 13:58."
  })
}

test "dismissing the question saves nothing, and the same outage keeps its reports" with test_tabs {
  play(() => {
    ed = forgotten_scene().ed
    (outage, mail) = (live_outage(ed), checkpoint())
    wait_until("09:50:01")
    tab = ed.open_tab("/")
    send_reading(tab, "20")
    if each(true, false) { tab.click("Cancel") } else { tab.press("escape") }
    expect not tab.is_visible(question) and live_outage(ed) == outage
    expect tab.value(minutes_field) == "20"

    wait(2m)
    tab.click("Send reading")
    tab.click("Same outage")
    expect runs_out_at(tab, "10:10")
    expect live_outage(ed).id == outage.id and live_outage(ed).claims == outage.claims
    wait(1m)
    expect mail.outgoing_calls("MAIL").is_empty() and ed.send(Server.history.list()).is_empty()
  })
}

test "the question goes by when the two were read, and not by when they were sent" {
  play(() => {
    ed = forgotten_scene().ed
    outage = live_outage(ed)
    later = Reading { minutes: 15, read_at: at("09:30:01") }
    (read_at, sent_at, expected) = each(
      ("09:30:00", "09:45:00", Receipt.followed),
      ("09:30:01", "09:45:00", Receipt.unsaved(Question { entered: later, last: outage.reading })),
      ("08:20:00", "11:00:00", Receipt.outdated),
    )
    wait_until(sent_at)
    expect ed.send(Server.power.enter_reading(outage.id, 15, at(read_at), none)) == expected
  })
}

test "two people who both say that it's a new failure start one outage" with test_tabs {
  set_time_limit(2m)
  play(() => {
    Scene { bo, ed, .. } = forgotten_scene()
    mail = checkpoint()
    wait_until("14:00:01", day: 4)
    (site, office) = (ed.open_tab("/"), bo.open_tab("/"))
    send_reading(site, "40")
    wait(1m)
    send_reading(office, "38")
    (first, second) = each((site, office), (office, site))
    first.click("New power failure")
    wait(5s)
    second.click("New power failure")
    expect second.has_text(css(".toast"), joined) and not first.has_text(css("body"), joined)
    wait(2s)
    expect runs_out_at(site, "14:39") and runs_out_at(office, "14:39")
    expect ed.send(Server.history.list()).size == 1 and each_administrator_was_mailed_once(mail)
  })
}

test "an answer closes nothing once the countdown has moved on" with test_tabs {
  set_time_limit(2m)
  play(() => {
    Scene { bo, ed, .. } = forgotten_scene()
    outage = live_outage(ed)
    wait_until("14:00:01", day: 4)
    (site, office) = (ed.open_tab("/"), bo.open_tab("/"))
    send_reading(site, "40")
    wait(1m)
    send_reading(office, "38")
    office.click("Same outage")
    wait(5s)
    site.click("New power failure")
    expect site.has_text(css(".toast"), joined) and runs_out_at(site, "14:39")
    expect log_on(site)[0] == "ed entered 40 min, read at 14:00, but a newer reading still stands."
    expect live_outage(ed).id == outage.id and ed.send(Server.history.list()).is_empty()
  })
}

test "the question shows up a slip of the thumb" with test_tabs {
  play(() => {
    ed = forgotten_scene().ed
    wait_until("09:30:05")
    tab = ed.open_tab("/")
    send_reading(tab, "140")
    expect tab.is_visible(
      "Yours says 140 min at 09:30. Going by the last one, it would say about 14 min."
    )
  })
}

test "a screen that has missed a reading doesn't ask, and still checks for a slip" with test_tabs {
  play(() => {
    Scene { bo, ed, .. } = forgotten_scene()
    wait_until("09:29:55")
    tab = ed.open_tab("/")
    tab.set_network(:offline)
    _ = bo.send(reading(20))
    wait(10s)
    expect runs_out_at(tab, "09:45")
    if each(false, true) { tab.set_network(:ok) }
    send_reading(tab, "140")
    tab.set_network(:ok)
    wait(3s)
    tab.click("Yes, send it")
    expect runs_out_at(tab, "11:50")
  })
}

test "an answer is saved once and keeps its reading's time, whatever the network does"
    with test_tabs {
  play(() => {
    ed = forgotten_scene().ed
    mail = checkpoint()
    wait_until("14:00:01", day: 4)
    tab = ed.open_tab("/")
    send_reading(tab, "40")
    tab.set_network(each(:lost_request(1), :lost_reply(1), :repeat(5s)))
    tab.click("New power failure")
    expect each_administrator_was_mailed_once(mail)
    expect runs_out_at(tab, "14:40") and live_outage(ed).log.size == 1
  })
}

test "an answer that comes after the power is reported back is refused" with test_tabs {
  play(() => {
    Scene { bo, ed, .. } = forgotten_scene()
    outage = live_outage(ed)
    wait_until("14:00:01", day: 4)
    tab = ed.open_tab("/")
    send_reading(tab, "40")
    bo.send(power_back(bo, outage.id))
    wait(5s)
    tab.click(each("New power failure", "Same outage"))
    expect tab.has_text(css("body"), "The power was reported back after that reading.")
    expect tab.is_visible("The power is back") and tab.value(minutes_field) == "40"
  })
}

// Answers the question about the scene's first reading.
fn new_failure(outage: LiveOutage, minutes: Int, ago: Duration = 0s) -> ExportCall<Receipt> {
  answer = Answer { last: outage.reading, choice: :new_failure }
  Server.power.enter_reading(outage.id, minutes, Clock.now() - ago, answer)
}

test "three answers at the same moment start one outage, which follows the newest reading" {
  play(() => {
    Scene { ann, bo, ed, .. } = forgotten_scene()
    (outage, mail) = (live_outage(ed), checkpoint())
    wait(20h)
    crew = [copy ed, copy ann, copy bo]
    simulate(only: [], () => {
      receipts =
        tasks.map_index(crew.size, i => crew[i].send(new_failure(outage, 30 + i, ago: 1m * i)))
      expect receipts.count(it => it is :followed) == 1
        and receipts.count(it => it is :joined(_)) == 2
    })

    expect live_outage(ed).reading.minutes == 30 and live_outage(ed).log.size == 3
    expect ed.send(Server.history.list()).size == 1 and each_administrator_was_mailed_once(mail)
  })
}

test "a crash or a failed disk leaves the old outage, or else its record and the new one" {
  play(() => {
    ed = forgotten_scene().ed
    outage = live_outage(ed)
    wait(1h)
    _ = simulate(() => ed.post_call(new_failure(outage, 40)))
    (current, records) = (live_outage(ed), ed.send(Server.history.list()).map(it => it.id))
    if records.is_empty() {
      expect current == outage
    } else {
      expect records == [outage.id] and current.reading.minutes == 40 and current.claims.is_empty()
    }
  })
}

test "a press that was meant for the closed outage doesn't land on the new one" {
  play(() => {
    Scene { ann, ed, .. } = forgotten_scene()
    outage = live_outage(ed)
    wait(1h)
    expect ed.send(new_failure(outage, 40)) is :followed
    claiming = Server.shutdown.claim_machine(outage.id, outage.claims[0].machine_id)
    for call in [claiming, power_back(ann, outage.id)] {
      expect ann.send(call) fails e
        and e.message == "That outage is over, since a new power failure was reported."
    }
  })
}

test "a tab from a release that couldn't ask is told to reload, and not that it has saved" {
  play(() => {
    ed = forgotten_scene().ed
    wait(1h)
    old_address = "/_calls/power/enter_reading?stet-names=329a14.3ed29d"
    reply = ed.post(old_address, "\{\"minutes\": 40, \"read_at\": \"{Clock.now()}\"}")
    expect reply.text_at("kind") == "out_of_date"
  })
}
