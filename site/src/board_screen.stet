// The first screen, which everyone watches during an outage.
import ../../src/planning
import ./layout { Shell }

view BoardScreen() at "/" in Shell {
  live plan = await Server.planning.current()

  <h1>"No outage reported"</h1>
  <p>"The plan has {@plan.machines.size.with_noun("server", "servers")}."</p>
}
