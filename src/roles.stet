// Each account has one role, which is saved as its rank (`user.role`). A role may do all that a
// lower one may. An export that takes `Staff` in place of `User` is for administrators and
// managers.

// The gaps are for roles that are added later, since a saved rank can't change its meaning.
pub table Role  | rank: Int | title: Str      | summary: Str {
  observer      | 0         | "Observer"      | "Watches the board."
  electrician   | 2         | "Electrician"   | "Enters battery readings, and says when the power is back."
  administrator | 4         | "Administrator" | "Also keeps the plan, and claims and stops servers."
  manager       | 6         | "Manager"       | "Also frees others' claims, and can change anyone's role, even yours."
}

pub fn with_rank(rank: Int) -> Role {
  Role.all.filter(role => role.rank <= rank).max_by(role => role.rank) else :observer
}
