// Tests each distinct state once, however many cuts leave it, and remembers which ones failed.
import cores
import tasks
import ./cases { Case }
import ./history { Cut, History }
import ./log { Line }
import ./runner { Outcome }
import ./tree { Fingerprint, Tree }
import ./verdict { Fault }

pub type Jobs = Int where 1 <= it

pub data Budget {
  jobs: Jobs,
  max_cuts: Size,
  max_time: Duration = forever,
  grouping_grace: Duration = 2s,  // How long failures may still be grouped after an interruption.
}

// Why work stopped before it was done.
pub type Stop = out_of_cuts | out_of_time | interrupted

// Of two ways to fail, the one with the smaller cost is easier to debug.
pub data Cost { lost_operations: Size, lost_changes: Size, moment: Line }

pub Cost is Ordered

pub data Failure { state: Fingerprint, case: Case, cost: Cost, fault: Fault, output: Text }

pub fn Failure.cut(self, history: History) -> Cut {
  @case.cut(history) catch _ { panic("the case was made from a cut of this history") }
}

pub type Result = untested | passed | failed(Failure)

pub type Trials {
  budget: Budget,
  cuts_left: Size,
  began: MonotonicTime,
  pub readonly outcomes: Map<Fingerprint, Outcome> = Map(),
  pub readonly cuts_tested: Size = 0,
  // For each state that failed, the cheapest failure that has been seen to leave it.
  pub readonly failures: Map<Fingerprint, Failure> = Map(),
}

// Whether a state with this outcome is wrong at some moment that the cut stands for.
pub spec fn is_wrong(outcome: Outcome, history: History, cut: Cut) -> Bool {
  outcome.fault is some(fault) and any moment in cut.moment..=history.last_line {
    history.allows(moment, cut.kept) and fault.wrong_from() <= moment
  }
}

pub fn fingerprint_after(history: History, cut: Cut) -> Fingerprint? {
  history.state_after(cut).fingerprint()
}

// Whether the cut's state has been tested, and is among the failures if it's wrong.
pub spec fn Trials.has_judged(self, history: History, cut: Cut) -> Bool {
  fingerprint_after(history, cut) is some(state)
    and @outcomes.get(state) is some(outcome)
    and (@failures.has(state) or not is_wrong(outcome, history, cut))
}

// Whether no outcome has changed, and no failure been forgotten.
pub spec fn Trials.remembers(self, earlier: Trials) -> Bool {
  (every state, outcome in earlier.outcomes { @outcomes.get(state) == outcome })
    and every state, _ in earlier.failures { @failures.has(state) }
}

pub fn Trials.new(budget: Budget) -> Trials {
  Trials { budget, cuts_left: budget.max_cuts, began: Clock.monotonic() }
}

// Starts the budget over, and keeps what's known.
pub fn Trials.renew_budget(edit self) {
  @cuts_left = @budget.max_cuts
  @began = Clock.monotonic()
}

pub fn Trials.states_tested(self) -> Size { @outcomes.size }

pub fn Trials.stop(self) -> Stop? {
  if @cuts_left == 0 { @halt() else :out_of_cuts } else { @halt() }
}

// Whether even the cuts that are within the budget have to be left.
fn Trials.halt(self) -> Stop? {
  if not tasks.yield_now() { return :interrupted }
  if Clock.monotonic() - @began >= @budget.max_time { :out_of_time } else { none }
}

// Returns a result for each cut. `test` gets a state, and a number that no other call gets while it
// runs. It returns none if it was canceled.
pub fn Trials.test_all<E>(
  edit self,
  history: History,
  cuts: [Cut],
  test: concurrent fn(Tree, Int) -> Outcome? fails E,
) -> List<Result> fails E {
  claim @remembers(old self)

  // An outcome is only ever what `test` said of a state with that fingerprint.
  claim if succeeds {
    every state, outcome in @outcomes { (old @outcomes).has(state) or was_tested(state, outcome) }
  }

  claim if succeeds {
    result.size == cuts.size
      and every i, cut in cuts { result[i] is :untested or @has_judged(history, cut) }
  }

  count = min(cuts.size, @cuts_left)
  @cuts_left -= count
  visits = with Batch = Claims {} {
    tasks.map_index(count, max_tasks: @budget.jobs, i => @visit(history, cuts[i], i, test))
  }

  prove every i, visit in visits {
    if visit is some((state, _)) { fingerprint_after(history, cuts[i]) == state }
  }

  prove every visit in visits {
    if visit is some((state, some(outcome))) { was_tested(state, outcome) }
  }

  for visit in visits {
    invariant @remembers(old self)
    invariant every state, outcome in @outcomes {
      (old @outcomes).has(state) or was_tested(state, outcome)
    }

    if visit is some((state, some(outcome))) { _ = @outcomes.get_or_insert(state, outcome) }
  }

  var results = List.filled(cuts.size, Result.untested)
  for i, visit in visits {
    invariant @remembers(old self)
    invariant every state, outcome in @outcomes {
      (old @outcomes).has(state) or was_tested(state, outcome)
    }

    invariant every j, done in results { done is :untested or @has_judged(history, cuts[j]) }

    if visit is some((state, _)) { results[i] = @record(history, cuts[i], state) }
  }

  results
}

// The states that the tasks of one batch have taken on.
type Claims { taken: Set<Fingerprint> = Set() }

shared port Batch = Claims { take_on }

// Returns false if another task already has.
fn Claims.take_on(edit self, state: Fingerprint) -> Bool { @taken.add(state) }

// Returns which state the cut leaves, with its outcome if this call was the one to test it.
fn Trials.visit<E>(
  self,
  history: History,
  cut: Cut,
  number: Int,
  test: concurrent fn(Tree, Int) -> Outcome? fails E,
) -> (Fingerprint, Outcome?)? fails E {
  claim if succeeds and result is some((state, _)) { fingerprint_after(history, cut) == state }
  claim if succeeds and result is some((state, some(outcome))) { was_tested(state, outcome) }

  if @halt() is not none { return none }

  // A large state takes long enough to hold up the other tasks, which are timing their commands.
  (state, fingerprint) = try cores.compute(() => {
    left = history.state_after(cut)
    hash = left.fingerprint()
    (Frozen.of(left), hash)
  })

  prove state.value.fingerprint() == fingerprint
  is_new = not @outcomes.has(fingerprint) and Batch.take_on(fingerprint)
  (fingerprint, if is_new { run_test(state.value, number, test) } else { none })
}

// A claim can't name the calls of `test` itself.
fn run_test<E>(
  state: Tree,
  number: Int,
  test: concurrent fn(Tree, Int) -> Outcome? fails E,
) -> Outcome? fails E {
  test(state, number)
}

spec fn was_tested(fingerprint: Fingerprint, outcome: Outcome) -> Bool {
  any run_test(state, _, _) returned given {
    given == outcome and state.fingerprint() == fingerprint
  }
}

fn Trials.record(edit self, history: History, cut: Cut, state: Fingerprint) -> Result {
  claim @remembers(old self)
  claim if result is :failed(found) {
    found.state == state and found.case.describes(history, cut.kept)
  }

  claim every key, stored in @failures {
    (old @failures).get(key) == stored or result == :failed(stored)
  }

  claim result is :untested
    or (@outcomes.get(state) is some(known)
      and (@failures.has(state) or not is_wrong(known, history, cut)))

  outcome = @outcomes.get(state) else return :untested
  @cuts_tested += 1
  fault = outcome.fault else return :passed
  failing = verdict.first_failure(history, cut, fault) else return :passed
  case = cases.case_of(history, failing)
  failure = Failure { state, case, cost: cost_of(history, failing), fault, output: outcome.output }
  edit cheapest = @failures.get_or_insert(state, failure)
  if failure.cost < cheapest.cost { cheapest = failure }
  :failed(failure)
}

fn cost_of(history: History, cut: Cut) -> Cost {
  Cost {
    lost_operations: history.lost_lines(cut).size,
    lost_changes: history.lost(cut).size,
    moment: cut.moment,
  }
}
