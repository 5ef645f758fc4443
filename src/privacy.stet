// Proves that no query tells anyone below an administrator anything about a machine's instructions.
// Nothing calls this code.
import calls { CallError }
import error
import server/backend { User }
import server/private_rows { Private }
import ../share/plan { Plan }
import ./account { Me }
import ./board { Board }
import ./history { Overview, Report }
import ./planning { Details }
import ./restart
import ./roles { Role }
import ./shutdown
import ./state { Instructions, State }

// Every query that takes the State, with its arguments. Add a case for each new one.
pub type Query =
  | me
  | board
  | plan
  | details(id: Text)
  | my_instructions
  | my_start_instructions
  | past_outages
  | report(id: Text)

type Reply =
  | me(Me)
  | board(Board)
  | plan(Plan)
  | details(Details)
  | my_instructions(Map<Text, Text>)
  | past_outages(List<Overview>)
  | report(Report)
  | refused(CallError)
  | failed(error.Error)

fn reply_to(user: User, db: State, asked: Query) -> Reply {
  match asked {
    :me => Reply.me(account.me(user, db))
    :board => :board(board.current(user, db))
    :plan => :plan(planning.current(user, db))
    :details(id) => :details(planning.details(user, db, id))
    :my_instructions => :my_instructions(shutdown.my_instructions(user, db))
    :my_start_instructions => :my_instructions(restart.my_instructions(user, db))
    :past_outages => :past_outages(history.list(user, db))
    :report(id) => :report(history.report(user, db, id))
  } catch failure {
    match failure {
      CallError(refusal) => :refused(refusal)
      error.Error(fault) => :failed(fault)
    }
  }
}

// Setting, changing or removing any instructions makes no difference to a reply, or to a refusal.
pub fn instructions_change_no_reply(
  edit db: State,
  user: User,
  asked: Query,
  machine_id: Str,
  other: Private<Instructions>?,
) -> ProofOnly<Bool> fails nothing {
  claim result

  if user.role >= Role.administrator.rank { return proof_only(true) }

  before = reply_to(user, db, asked)
  if other is some(stored) {
    db.instructions.put(machine_id, stored)
  } else {
    db.instructions.remove(machine_id)
  }

  after = reply_to(user, db, asked)
  proof_only(identical(before, after))
}
