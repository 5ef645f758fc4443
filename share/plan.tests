// Its name is its id.
pub fn machine(id: Str, minutes: StopMinutes, waits_for: List<Text> = []) -> Machine {
  Machine { id, name: id, minutes, waits_for }
}

test "a machine has to come after all that it waits for" {
  (app, database) = (machine("app", 5), machine("database", 10, waits_for: ["app"]))
  expect is_in_order([]) and is_in_order([app, database])
  expect not is_in_order([database, app])
  expect not is_in_order([database])
  expect not is_in_order([app, app])
  expect not is_in_order([machine("app", 5, waits_for: ["app"])])
}
