// What a test asks of the server, as the page would.
import calls { Edit, ExportCall, Seen }
import tasks
import server/scenarios { TestClient }
import ../../share/progress { Claim }
import ../../share/receipts { Receipt }
import ../../share/restart_order { RestartClaim }
import ../account { signed_in }
import ../board { LiveOutage, LiveRestart }
import ../correcting
import ../people { id_of }
import ../planning { Details }
import ../power
import ../restart
import ../shutdown

// Sends each call from its own client at once, and returns which were accepted.
pub fn race(calls_by_client: [(TestClient, ExportCall<()>)]) -> List<Bool> {
  statuses = tasks.map_index(calls_by_client.size, i => {
    (client, call) = calls_by_client[i]
    client.post_call(call).status()
  })

  expect statuses.all(status => status < 500)
  statuses.map(status => status == 200)
}

pub fn make_observer(name: Str) {
  manager = signed_in("manager")
  manager.send(Server.people.set_role(id_of(manager, name), :observer))
}

// ## The plan

pub fn add_machine(
  administrator: TestClient,
  name: Str,
  minutes: Int,
  waits_for: List<Text>,
) -> Text {
  entered = Details {
    name,
    minutes,
    waits_for,
    instructions: "ssh {name} poweroff",
    start_instructions: "ipmi {name} poweron",
  }

  administrator.send(Server.planning.add(entered))
}

pub fn edit_machine(administrator: TestClient, id: Str, change: fn(edit Details)) {
  was = administrator.send(Server.planning.details(id))
  var edited = copy was
  change(edit edited)
  _ = administrator.send(Server.planning.update(id, Edit.of(was, edited)))
}

pub fn remove_machine(client: TestClient, id: Str) {
  machine = client.send(Server.planning.current()).machine(id) else panic("it isn't in the plan")
  client.send(Server.planning.remove(Seen.of(machine)))
}

// ## The power

pub fn live_outage(client: TestClient) -> LiveOutage {
  client.send(Server.board.current()).outage else panic("there's no outage")
}

pub fn reading(minutes: Int, ago: Duration = 0s, outage_id: Text? = none) -> ExportCall<Receipt> {
  Server.power.enter_reading(outage_id, minutes, Clock.now() - ago, none)
}

// Returns the outage's id.
pub fn cut_power(client: TestClient, minutes: Int) -> Text {
  _ = client.send(reading(minutes))
  live_outage(client).id
}

// What an up-to-date screen would send to correct the countdown's reading.
pub fn correction(client: TestClient, minutes: Int) -> ExportCall<Bool> {
  outage = live_outage(client)
  id = outage.reading_id else panic("the countdown's reading isn't in the log")
  Server.correcting.correct_reading(outage.id, id, Seen.of(outage.reading), minutes)
}

// What the client would send from an up-to-date screen.
pub fn power_back(client: TestClient, outage_id: Str) -> ExportCall<()> {
  Server.power.end_outage(outage_id, Seen.of(live_outage(client).reading))
}

pub fn restore_power(client: TestClient) { client.send(power_back(client, live_outage(client).id)) }

// ## Stopping a server

pub fn take_on(client: TestClient, id: Str) {
  client.send(Server.shutdown.claim_machine(live_outage(client).id, id))
}

pub fn seen_claim(client: TestClient, id: Str) -> Seen<Claim> {
  Seen.of(
    live_outage(client).claims.first_where(held => held.machine_id == id) else panic("unclaimed")
  )
}

pub fn stop(client: TestClient, id: Str, even_out_of_turn: Bool = false) {
  take_on(client, id)
  client.send(Server.shutdown.report_stopped(seen_claim(client, id), even_out_of_turn))
}

// ## Starting one again

pub fn live_list(client: TestClient) -> LiveRestart {
  client.send(Server.board.current()).restart else panic("there's no list")
}

// Each listed server and its condition, in the order that they're shown. It's none with no list.
pub fn conditions(client: TestClient) -> List<Text>? {
  board = client.send(Server.board.current())
  starts = restart_order.starts(board.plan, (try board.restart).listed)
  starts.map(it => "{it.machine.name} {it.listing.condition.name}")
}

pub fn take_up(client: TestClient, id: Str) {
  client.send(Server.restart.claim_machine(live_list(client).outage_id, id))
}

fn seen_on_list(client: TestClient, id: Str) -> Seen<RestartClaim> {
  Seen.of(live_list(client).listed.get(id)?.held else panic("unclaimed"))
}

// These are what the client would send from an up-to-date screen.
pub fn releasing(client: TestClient, id: Str) -> ExportCall<()> {
  Server.restart.release(live_list(client).outage_id, id, seen_on_list(client, id))
}

pub fn reporting_up(client: TestClient, id: Str, even_out_of_turn: Bool = false) -> ExportCall<()> {
  outage_id = live_list(client).outage_id
  Server.restart.report_back_up(outage_id, id, seen_on_list(client, id), even_out_of_turn)
}

pub fn undoing(client: TestClient, id: Str) -> ExportCall<()> {
  Server.restart.undo(live_list(client).outage_id, id, seen_on_list(client, id))
}

pub fn bring_up(client: TestClient, id: Str, even_out_of_turn: Bool = false) {
  take_up(client, id)
  client.send(reporting_up(client, id, even_out_of_turn: even_out_of_turn))
}
