import server/scenarios { anonymous }
import ./people { invited }
import ./main { play }

test "a new server has an empty plan, which a visitor can't see" with scenarios {
  play(() => {
    expect invited("ann").send(Server.planning.current()).machines.is_empty()
    expect anonymous().send(Server.planning.current()) fails e and e.kind is :signed_out
  })
}
