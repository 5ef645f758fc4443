// What `State.rules` asks of every change. These don't use access.stet, so that one slip can't get
// past both.
import server/saved_state { Tx }
import ./roles { Role }
import ./state { State }

pub fn names_are_own(before: State, after: State, tx: Tx) -> Bool {
  tx.role >= Role.administrator.rank
    or after.names.all_changes(before.names, (user_id, _, _) => user_id == tx.user_id)
}

pub fn only_administrators_plan(before: State, after: State, tx: Tx) -> Bool {
  tx.role >= Role.administrator.rank
    or (after.plan == before.plan
      and after.instructions.all_changes(before.instructions, (_, _, _) => false))
}
