// Who may see and do what. Queries and mutations get their rows from these functions, and don't
// test the user themselves.
import server/backend { User }
import ../share/plan { Plan }
import ./state { State }

// Everyone who has been invited may see the plan.
pub fn plan(db: State, _user: User) -> Plan { db.plan }
