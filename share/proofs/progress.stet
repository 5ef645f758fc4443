// The inductions behind `is_clear_once_all_before_have_stopped`.
part of progress

proof fn all_before_have_stopped(plan: Plan, stopped: [Text], i: Int, link: Int) {
  require 0 <= link <= i < plan.machines.size
  require link == i
    or (is_awaited(plan, plan.machines[i], stopped, link) and stopped.has(plan.machines[link].id))
  require blockers(plan, plan.machines[i], stopped).is_empty()
  claim every j in 0..link {
    if comes_after(plan, link, j) { stopped.has(plan.machines[j].id) }
  }

  decreases link

  prove every before in 0..link {
    if must_follow(plan, link, before) {
      stopped.has(plan.machines[before].id) and every j in 0..before {
        if comes_after(plan, before, j) { stopped.has(plan.machines[j].id) }
      }
    }
  } by {
    all_before_have_stopped(plan, stopped, i, before)
  }
}

proof fn awaited_comes_before(plan: Plan, stopped: [Text], i: Int, j: Int) {
  require 0 <= i < plan.machines.size and is_awaited(plan, plan.machines[i], stopped, j)
  claim comes_after(plan, i, j)
  decreases plan.machines.size - j

  prove every mid in j + 1..plan.machines.size {
    if must_follow(plan, mid, j) and is_awaited(plan, plan.machines[i], stopped, mid) {
      comes_after(plan, i, j)
    }
  } by {
    awaited_comes_before(plan, stopped, i, mid)
    one_more_before(plan, i, mid, j)
  }
}

proof fn one_more_before(plan: Plan, later: Int, mid: Int, earlier: Int) {
  require comes_after(plan, later, mid) and 0 <= earlier < mid and must_follow(plan, mid, earlier)
  claim comes_after(plan, later, earlier)

  prove every before in mid + 1..later {
    if comes_after(plan, before, mid) { comes_after(plan, before, earlier) }
  } by {
    one_more_before(plan, before, mid, earlier)
  }
}
