// Its name is its id.
pub fn machine(id: Str, minutes: StopMinutes, waits_for: List<Text> = []) -> Machine {
  Machine { id, name: id, minutes, waits_for }
}

// Makes a plan of up to nine machines. Each pair has one's minutes, and a bit for each earlier
// machine that it waits for.
pub fn generated_plan(shape: [(u8, u8)]) -> Plan {
  var machines = List<Machine>()
  for i, (minutes, bits) in shape[..min(shape.size, 9)] {
    var waits_for = List<Text>()
    for earlier in 0..i {
      if (Int(bits) >> earlier) & 1 == 1 { waits_for.push("m{earlier}") }
    }

    machines.push(machine("m{i}", Int(minutes) % max_stop_minutes + 1, waits_for: waits_for))
  }

  Plan { machines }
}

test "a machine has to come after all that it waits for" {
  (app, database) = (machine("app", 5), machine("database", 10, waits_for: ["app"]))
  expect is_in_order([]) and is_in_order([app, database])
  expect not is_in_order([database, app])
  expect not is_in_order([database])
  expect not is_in_order([app, app])
  expect not is_in_order([machine("app", 5, waits_for: ["app"])])
}
