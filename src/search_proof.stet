// Why the search leaves out no possible cut. Here a cut is just `kept`, its list of which changes
// it keeps.
part of search

// Where the cut's branch ends.
spec fn end_of(kept: [Bool]) -> Int {
  claim 0 <= result <= kept.size and (result == 0 or kept[result - 1])
  claim every id in result..kept.size { not kept[id] }

  if kept.size == 0 or kept[kept.size - 1] { kept.size } else { end_of(kept[..kept.size - 1]) }
}

spec fn moment_of(history: History, end: Int) -> Line {
  if 0 < end <= history.changes.size { history.changes[end - 1].line } else { 0 }
}

// The line of the newest change that's kept.
pub spec fn first_moment(history: History, kept: [Bool]) -> Line {
  moment_of(history, end_of(kept))
}

pub spec fn is_possible(history: History, kept: [Bool]) -> Bool {
  history.has_needs(kept) and every id, change in history.changes {
    kept[id] or first_moment(history, kept) < change.durable_from
  }
}

// So `is_possible` leaves out nothing that a power cut at any moment could leave.
pub proof fn possible_from_first_moment(history: History, moment: Line, kept: [Bool]) {
  require history.allows(moment, kept)
  claim is_possible(history, kept) and first_moment(history, kept) <= moment
}

spec fn is_in_branch(history: History, end: Int, kept: [Bool]) -> Bool {
  is_possible(history, kept) and end_of(kept) == end
}

spec fn is_skip(history: History, kept: [Bool], id: Int) -> Bool {
  history.changes.get(id) is some(change)
    and kept.get(id) == false
    and change.needs.all(need => kept.get(need) == true)
}

// Whether `skips` are just the cut's skips before `from`.
spec fn starts_with(history: History, kept: [Bool], skips: [ChangeId], from: Int) -> Bool {
  skips.all(id => id < from) and every id in 0..from { is_skip(history, kept, id) == skips.has(id) }
}

spec fn skips_from(history: History, kept: [Bool], from: Int) -> Bool {
  any id in from..end_of(kept) { is_skip(history, kept, id) }
}

// Whether it's this plan's cut, or that of a plan that it leads to.
spec fn Plan.leads_to(self, history: History, kept: [Bool]) -> Bool {
  starts_with(history, kept, @earlier_skips, @skip) and skips_from(history, kept, @skip)
}

spec fn is_skipping(history: History, end: Int, skips: [ChangeId], cut: [Bool]) -> Bool {
  cut.size == history.changes.size and end <= cut.size and every id, change in history.changes {
    cut[id]
      == (change.durable_from <= moment_of(history, end)
        or (id < end and not skips.has(id) and change.needs.all(need => cut[need])))
  }
}

spec fn is_least(history: History, end: Int, least: [Bool]) -> Bool {
  every kept: List<Bool> {
    if is_in_branch(history, end, kept) { is_within(least, kept) }
  }
}

spec fn is_next_plan(
  plan: Plan?,
  skips: [ChangeId],
  cut: [Bool],
  least: [Bool],
  from: Int,
  end: Int,
) -> Bool {
  stop = if plan is some(next) { Int(next.skip) } else { end }
  (plan is none or (plan?.earlier_skips == skips and from <= stop))
    and every id in from..stop { cut.get(id) != true or least.get(id) != false }
}

// Two cuts with the same skips up to a point keep the same changes up to there.
proof fn same_skips(
  history: History,
  end: Int,
  kept: [Bool],
  skips: [ChangeId],
  cut: [Bool],
  count: Int,
) {
  require is_in_branch(history, end, kept), is_skipping(history, end, skips, cut), 0 <= count <= end
  require every id in 0..count { is_skip(history, kept, id) == skips.has(id) }
  claim every id in 0..count { kept[id] == cut[id] }

  if count > 0 { same_skips(history, end, kept, skips, cut, count - 1) }
}

// A cut that starts with these skips either has no more, or comes of the next plan.
proof fn given_or_planned(
  history: History,
  end: Int,
  kept: [Bool],
  skips: [ChangeId],
  cut: [Bool],
  least: [Bool],
  from: Int,
  plan: Plan?,
) {
  require is_in_branch(history, end, kept),
    is_skipping(history, end, skips, cut),
    is_within(least, kept)
  require starts_with(history, kept, skips, from), 0 <= from <= end
  require is_next_plan(plan, skips, cut, least, from, end)
  claim if skips_from(history, kept, from) {
    plan is some(next) and next.leads_to(history, kept)
  } else {
    kept == cut
  }

  decreases end - from

  if not skips_from(history, kept, from) {
    same_skips(history, end, kept, skips, cut, end)
  } else if not (plan is some(next) and next.skip == from) {
    same_skips(history, end, kept, skips, cut, from)
    given_or_planned(history, end, kept, skips, cut, least, from + 1, plan)
  }
}

proof fn first_plan_has_the_rest(
  history: History,
  end: Int,
  most: [Bool],
  least: [Bool],
  plan: Plan?,
) {
  require is_skipping(history, end, [], most), is_least(history, end, least)
  require is_next_plan(plan, [], most, least, 0, end)
  claim every kept: List<Bool> {
    if is_in_branch(history, end, kept) {
      kept == most or (plan is some(first) and first.leads_to(history, kept))
    }
  } by {
    given_or_planned(history, end, kept, [], most, least, 0, plan)
  }
}

proof fn next_plans_have_the_rest(
  history: History,
  end: Int,
  least: [Bool],
  plan: Plan,
  parent: [Bool],
  moved: Plan?,
  cut: [Bool],
  added: Plan?,
) {
  require is_skipping(history, end, plan.earlier_skips, parent)
  require is_next_plan(moved, plan.earlier_skips, parent, least, plan.skip + 1, end)
  require is_skipping(history, end, plan.earlier_skips + [plan.skip], cut)
  require is_next_plan(added, plan.earlier_skips + [plan.skip], cut, least, plan.skip + 1, end)
  claim every kept: List<Bool> {
    if is_in_branch(history, end, kept)
        and is_within(least, kept)
        and plan.leads_to(history, kept) {
      kept == cut
        or (moved is some(next) and next.leads_to(history, kept))
        or (added is some(later) and later.leads_to(history, kept))
    }
  } by {
    if is_skip(history, kept, plan.skip) {
      given_or_planned(
        history,
        end,
        kept,
        plan.earlier_skips + [plan.skip],
        cut,
        least,
        plan.skip + 1,
        added,
      )
    } else {
      given_or_planned(history, end, kept, plan.earlier_skips, parent, least, plan.skip + 1, moved)
    }
  }
}

spec fn is_planned(plans: [Plan], history: History, kept: [Bool]) -> Bool {
  any plan in plans { plan.leads_to(history, kept) }
}

spec fn is_least_cut(history: History, end: Size, kept: [Bool]) -> Bool {
  least_cut(history, end).kept == kept
}

// Whether `cut` has these changes, at the first moment that it can.
pub spec fn is_first_with(cut: Cut, history: History, kept: [Bool]) -> Bool {
  cut.kept == kept and cut.moment == first_moment(history, kept)
}

spec fn Branch.will_give(self, history: History, kept: [Bool]) -> Bool {
  is_in_plans = is_planned(@plans.items(), history, kept)
  is_in_branch(history, @end, kept) and match @stage {
    :most => true
    :least(least) => is_in_plans
      and is_within(least.kept, kept)
      and least == least_cut(history, @end)
      and least.moment == moment_of(history, @end)
    :between => is_in_plans and not is_least_cut(history, @end, kept)
  }
}

// Whether it's a possible cut that `next` has yet to return.
pub spec fn Search.will_give(self, history: History, kept: [Bool]) -> Bool {
  any branch in @waiting.items() { branch.will_give(history, kept) }
}

// Whether the cut is still to come, or one on its line was given back.
pub spec fn Search.has_left(self, history: History, kept: [Bool]) -> Bool {
  @will_give(history, kept) or @given_back.has(first_moment(history, kept))
}
