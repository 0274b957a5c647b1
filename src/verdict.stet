// Decides whether a state has passed, from what the user's commands did with it.
import ./history { Commit, Cut, History }
import ./log { Line }

pub type Stage = recovery | check

pub type Ending = exited(Int) | killed(Int) | hung | left_processes | removed_folder | locked_folder

// `output` is the end of what the command printed.
pub data Run { ending: Ending, output: Text }

pub type Fault = broke(Stage, Ending) | lost(Commit)

pub fn Run.is_ok(self) -> Bool { @ending is :exited(0) }

// The first moment at which a state with this fault is wrong. A commit may be missing until it has
// been acknowledged.
pub fn Fault.wrong_from(self) -> Line {
  claim if self is :broke(_, _) { result == 0 }
  claim if self is :lost(commit) { result == commit.line }

  match self {
    :broke(_, _) => 0
    :lost(commit) => commit.line
  }
}

// `found` says, for each commit, whether the check reported it.
pub fn judge(recovery: Ending, check: Ending, commits: [Commit], found: [Bool]) -> Fault? {
  require found.size == commits.size

  // A command that fails is a failure at any moment.
  claim if not (recovery is :exited(0) and check is :exited(0)) { result is some(:broke(_, _)) }

  // A missing commit is a failure once it's acknowledged, however happily the commands exit.
  claim every i, commit in commits {
    if not found[i] { result is some(fault) and fault.wrong_from() <= commit.line }
  }

  // Nothing else is a failure.
  claim if result is some(:broke(_, _)) { recovery is not :exited(0) or check is not :exited(0) }
  claim if result is some(:lost(lost)) {
    any i, commit in commits { commit == lost and not found[i] }
  }

  if recovery is not :exited(0) { return :broke(:recovery, recovery) }
  if check is not :exited(0) { return :broke(:check, check) }
  :lost(commits[try earliest_missing(commits, found)])
}

fn earliest_missing(commits: [Commit], found: [Bool]) -> Size? {
  var earliest: Size? = none
  for i, commit in commits {
    if found[i] { continue }
    if earliest is some(other) and commits[other].line <= commit.line { continue }
    earliest = i
  }

  earliest
}

// A cut stands for every later moment that could leave the same changes. Returns the first of those
// at which the fault matters, if there's one.
pub fn first_failure(history: History, cut: Cut, fault: Fault) -> Cut? {
  require history.allows(cut.moment, cut.kept) and cut.moment <= history.last_line
  claim if result is some(failure) {
    failure.kept == cut.kept and failure.moment == max(cut.moment, fault.wrong_from())
  }

  claim if result is none {
    every moment in cut.moment..=history.last_line {
      if history.allows(moment, cut.kept) { moment < fault.wrong_from() }
    }
  }

  moment = max(cut.moment, fault.wrong_from())
  if moment > history.last_moment(cut) { none } else { history.cut(moment, cut.kept) }
}
