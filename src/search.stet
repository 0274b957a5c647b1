// Lists every possible cut once, in an order that's useful if it's stopped early.
//
// Cuts are sorted into branches by the newest change that they keep, and each comes at the moment
// of that change. It stands for the later moments that leave the same state too. Within a branch, a
// cut is told by its skips: the earlier changes that it lacks, though it has all that they need.
//
// Each branch first gives its two extremes, with the most and the least kept. Then the branches
// take turns, and each goes from one skip to two, and so on.
import ./history { ChangeId, Cut, History, is_within, lines_rise }
import ./log { Line }

part search_proof

pub type Search {
  waiting: Deque<Branch>,               // Each has a cut left.
  given_back: Map<Line, Size> = Map(),  // The fewest skips among each line's untested cuts.
}

// Some cuts whose newest change is on this line weren't tried. All of those have at least `skips`.
pub data Gap { line: Line, skips: Size }

type Branch {
  end: Size,  // The newest change that's kept is the one before this.
  stage: Stage = :most,
  plans: Deque<Plan> = Deque(),  // The next cuts with skips, from the fewest skips to the most.
}

// Which cut a branch gives next.
type Stage = most | least(Cut) | between

// A cut to come, by its skips. Giving it leads to two more plans: one that moves `skip` on to a
// later change, and one that adds a later skip to it.
data Plan { earlier_skips: List<ChangeId>, skip: ChangeId }

pub fn Search.new(history: History) -> Search {
  // At first, every possible cut is to come.
  claim every kept: List<Bool> {
    if is_possible(history, kept) { result.will_give(history, kept) }
  }

  ends = List.filled_by(history.changes.size + 1, end => end)
  var waiting = Deque<Branch>()
  spec all_ends = ends
  order = ends.sorted_by(end => scattered(end))
  for i, end in order {
    invariant waiting.size == i
      and every j, branch in waiting.items() { branch.end == order[j] and branch.stage is :most }

    waiting.push_back(Branch { end })
  }

  prove every kept: List<Bool> {
    if is_possible(history, kept) {
      any branch in waiting.items() { branch.will_give(history, kept) }
    }
  } by {
    prove all_ends[end_of(kept)] == end_of(kept)
  }

  Search { waiting }
}

// Steps of the golden ratio spread a short search over the whole log. Unlike halving, they don't
// land on the same step of a store's routine every time.
fn scattered(position: Size) -> u64 { u64(position) *% 0x9e37_79b9_7f4a_7c15 }

// Returns none once every cut has been given. It takes only a few passes over the history.
pub fn Search.next(edit self, history: History) -> Cut? {
  // A cut that was to come still is, unless it's this one.
  claim every kept: List<Bool> {
    if (old self).will_give(history, kept) {
      @will_give(history, kept) or (result is some(cut) and is_first_with(cut, history, kept))
    }
  }

  claim identical(@given_back, old @given_back)

  var branch = try @waiting.pop_front()
  cut = branch.next(history)
  if branch.stage is :least(_) {
    @waiting.push_front(branch)
  } else if not branch.plans.is_empty() {
    @waiting.push_back(branch)
  }

  cut
}

// Whether every cut has been given, and none given back.
pub fn Search.is_finished(self) -> Bool { @waiting.is_empty() and @given_back.is_empty() }

// Notes that a cut from `next` wasn't tested after all.
pub fn Search.give_back(edit self, history: History, cut: Cut) {
  claim identical(@waiting, old @waiting) and @given_back.has(cut.moment)
  claim every line, _ in old @given_back { @given_back.has(line) }

  keep_fewest(edit @given_back, cut.moment, skip_count(history, cut))
}

// Returns what's left, in order of line. It's empty only if nothing is. This works out no cut,
// since someone may be waiting for the program to stop.
pub fn Search.gaps(self, history: History) -> List<Gap> {
  claim every kept: List<Bool> {
    if @has_left(history, kept) {
      any gap in result { gap.line == first_moment(history, kept) }
    }
  }

  var fewest = copy @given_back
  for i, branch in @waiting {
    invariant every line, _ in @given_back { fewest.has(line) }
    invariant every seen in @waiting.items()[..i] { fewest.has(moment_of(history, seen.end)) }

    keep_fewest(edit fewest, branch_moment(history, branch.end), branch.fewest_skips_left())
  }

  fewest.map((line, skips) => Gap { line, skips }).sorted_by(gap => gap.line)
}

fn keep_fewest(edit fewest: Map<Line, Size>, line: Line, skips: Size) {
  fewest[line] = min(fewest.get(line) else skips, skips)
}

fn skip_count(history: History, cut: Cut) -> Size {
  newest = cut.kept.find_last_where(is_kept => is_kept) else return 0
  history.lost(cut)
    .count(id => id < newest and history.changes[id].needs.all(need => cut.kept[need]))
}

fn Branch.fewest_skips_left(self) -> Size {
  if @stage is :most { 0 } else { @plans[0].earlier_skips.size + 1 }
}

fn branch_moment(history: History, end: Size) -> Line {
  if end == 0 { 0 } else { history.changes[end - 1].line }
}

fn cut_skipping(history: History, end: Size, skips: [ChangeId]) -> Cut {
  claim is_skipping(history, end, skips, result.kept) and result.moment == moment_of(history, end)

  proof lines_rise(history)
  var wanted = List.filled_by(history.changes.size, id => id < end)
  for i, skip in skips {
    invariant every id, is_wanted in wanted { is_wanted == (id < end and not skips[..i].has(id)) }

    wanted[skip] = false
  }

  history.cut(branch_moment(history, end), wanted)
}

fn least_cut(history: History, end: Size) -> Cut {
  claim is_least(history, end, result.kept) and result.moment == moment_of(history, end)

  newest = List.filled_by(history.changes.size, id => id + 1 == end)
  history.cut(branch_moment(history, end), history.with_needs(newest))
}

fn Plan.skips(self) -> List<ChangeId> { @earlier_skips + [@skip] }

// `cut` is the one with just `skips`. This plans to skip the next change, at `from` or later, that
// it keeps and could do without.
fn plan_after(skips: [ChangeId], cut: Cut, least: Cut, from: ChangeId, end: Size) -> Plan? {
  claim is_next_plan(result, skips, cut.kept, least.kept, from, end)

  for id in from..end {
    if cut.kept[id] and not least.kept[id] { return Plan { earlier_skips: skips, skip: id } }
  }

  none
}

fn Branch.next(edit self, history: History) -> Cut {
  claim @stage is not :most
  claim every kept: List<Bool> {
    if (old self).will_give(history, kept) {
      @will_give(history, kept) or is_first_with(result, history, kept)
    }
  }

  match replace(edit @stage, :between) {
    :most => {
      (most, least) = (cut_skipping(history, @end, []), least_cut(history, @end))
      first_plan = plan_after([], most, least, 0, @end)
      proof first_plan_has_the_rest(history, @end, most.kept, least.kept, first_plan)
      if first_plan is some(plan) {
        @plans.push_back(plan)
        @stage = :least(least)
      }

      most
    }
    :least(least) => {
      @pass_over(history, least)
      least
    }
    :between => {
      least = least_cut(history, @end)
      cut = @follow_plan(history, least)
      @pass_over(history, least)
      cut
    }
  }
}

// Returns the first plan's cut, and replaces the plan with those that it leads to.
fn Branch.follow_plan(edit self, history: History, least: Cut) -> Cut {
  claim @end == old @end and @stage == old @stage and result.moment == moment_of(history, @end)
  claim result == cut_skipping(history, @end, (old @plans)[0].skips())
  claim every kept: List<Bool> {
    if is_in_branch(history, @end, kept)
        and is_within(least.kept, kept)
        and is_planned((old @plans).items(), history, kept) {
      kept == result.kept or is_planned(@plans.items(), history, kept)
    }
  }

  plan = @plans.pop_front() else panic("a waiting branch has a cut left")
  parent = cut_skipping(history, @end, plan.earlier_skips)
  moved = plan_after(plan.earlier_skips, parent, least, plan.skip + 1, @end)
  skips = plan.skips()
  cut = cut_skipping(history, @end, skips)
  added = plan_after(skips, cut, least, plan.skip + 1, @end)
  proof next_plans_have_the_rest(
    history, @end, least.kept, plan, parent.kept, moved, cut.kept, added,
  )
  if moved is some(next) { @plans.push_front(next) }
  if added is some(later) { @plans.push_back(later) }
  cut
}

// The cut that keeps the least came out of turn, so it isn't given again when its turn comes.
fn Branch.pass_over(edit self, history: History, least: Cut) {
  claim @end == old @end and @stage == old @stage
  claim every kept: List<Bool> {
    if is_in_branch(history, @end, kept)
        and is_within(least.kept, kept)
        and is_planned((old @plans).items(), history, kept) {
      kept == least.kept or is_planned(@plans.items(), history, kept)
    }
  }

  plan = @plans.first() else return
  if cut_skipping(history, @end, plan.skips()) == least { _ = @follow_plan(history, least) }
}
