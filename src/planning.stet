// Reading and changing the shutdown plan.
import server/backend { User }
import ../share/plan { Plan }
import ./access
import ./state { State }

export query current(user: User, db: State) -> Plan { access.plan(db, user) }
