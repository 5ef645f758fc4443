import server/scenarios { checkpoint, last_as_reply, set_peer, start, wait }
import ./account { signed_in }
import ./helpers/requests { cut_power, power_back, reading, restore_power, stop }
import ./helpers/scenes { Scene, add_room, outage_scene, restart_scene }
import ./main { play }
import ./people { id_of, invited }

with scenarios

test "each administrator who can sign in is mailed once when an outage starts" {
  play(() => {
    _ = add_room(invited("ann", :administrator))
    (ed, manager) = (invited("ed", :electrician), signed_in("manager"))
    _ = invited("leaver", :administrator)
    manager.send(Server.people.set_disabled(id_of(manager, "leaver"), true))
    manager.send(Server.people.invite("Newcomer", "newcomer@example.com", :administrator))
    wait(1m)

    since = checkpoint()
    _ = ed.send(reading(40, ago: 4m + 30s))
    wait(1m)
    _ = ed.send(reading(30))
    wait(1m)
    expect since.outgoing_calls("MAIL").size == 2
    for name in ["ann", "manager"] {
      body = last_as_reply(since.outgoing_calls("MAIL {name}@example.com")).body
      expect body.contains("The server room has 35 min of battery left. The plan needs 20 min.")
    }
  })
}

test "a mail that's held up is sent later, unless the outage is over by then" {
  play(() => {
    (ed, is_over) = (invited("ed", :electrician), each(false, true))
    set_peer("smtp", :down)
    id = cut_power(ed, 40)
    wait(1m)
    if is_over { ed.send(power_back(ed, id)) }

    since = checkpoint()
    set_peer("smtp", :ok)
    wait(15m)
    expect since.outgoing_calls("MAIL").size == if is_over { 0 } else { 1 }
  })
}

test "everyone is mailed soon after the relay is back, however long it was down" {
  play(() => {
    ed = invited("ed", :electrician)
    for name in ["ann", "bo", "cy"] { _ = invited(name, :administrator) }
    set_peer("smtp", :down)
    _ = cut_power(ed, 40)
    wait(each(10s, 1m, 3m, 5m, 9m, 20m))

    since = checkpoint()
    set_peer("smtp", :ok)
    wait(30s)
    expect since.outgoing_calls("MAIL").size == 4
  })
}

test "a mail that's held up isn't sent for a later outage, or to someone who was demoted" {
  play(() => {
    (ed, manager) = (invited("ed", :electrician), signed_in("manager"))
    _ = invited("ann", :administrator)
    set_peer("smtp", :down)
    first = cut_power(ed, 40)
    wait(1m)

    // The gap is too short for the mail to be tried again, and dropped, while the power is on.
    ed.send(power_back(ed, first))
    wait(10ms)
    _ = cut_power(ed, 40)
    manager.send(Server.people.set_role(id_of(manager, "ann"), :observer))
    wait(1s)

    since = checkpoint()
    set_peer("smtp", :ok)
    wait(15m)
    expect since.outgoing_calls("MAIL").size == 1
    expect since.outgoing_calls("MAIL manager@example.com").size == 1
  })
}

test "if a mail setting is wrong, the log says that no alarm will go out, and the board still works" {
  play(() => {
    (ed, since) = (invited("ed", :electrician), checkpoint())
    start([each("SMTP=no-port", "MAIL_FROM=nobody", "SITE_URL=nowhere")])
    _ = cut_power(ed, 40)
    wait(1m)
    expect since.outgoing_calls("MAIL").is_empty()
    expect since.was_logged("administrators won't be told of an outage")
  })
}

test "each administrator is mailed the restart list's names once" {
  play(() => {
    since = checkpoint()
    _ = restart_scene()
    wait(1h)
    expect since.outgoing_calls("MAIL ed@").size == 1  // his invitation
    for name in ["ann", "bo", "manager"] {
      bodies = since.outgoing_calls("MAIL {name}@").map(it => last_as_reply([it]).body)
      [body] = bodies.filter(it => it.contains("restart list")) else panic("not just one")
      expect body.lines().filter(it => it.starts_with("- "))
        == ["- Database", "- Files", "- Dispatch"]
    }
  })
}

test "nobody is mailed if there's no restart list" {
  play(() => {
    ed = outage_scene().ed
    wait(1m)
    since = checkpoint()
    restore_power(ed)
    wait(1h)
    expect since.outgoing_calls("MAIL").is_empty()
  })
}

test "a list's mail that's held up is sent later, unless the power has failed again" {
  play(() => {
    Scene { ann, ed, room, .. } = outage_scene()
    stop(ann, room.files)
    wait(1m)
    set_peer("smtp", :down)
    restore_power(ed)
    wait(1m)
    has_failed_again = each(false, true)
    if has_failed_again { _ = cut_power(ed, 20) }
    wait(1s)

    since = checkpoint()
    set_peer("smtp", :ok)
    wait(15m)
    expect since.outgoing_calls("MAIL").size == 3
    expect last_as_reply(since.outgoing_calls("MAIL ann@")).body
      .contains(if has_failed_again { "battery left" } else { "- Files" })
  })
}
