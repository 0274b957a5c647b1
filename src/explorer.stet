// Tests the cuts that the search gives, until it has no more or the budget runs out, and then
// groups what failed.
import ./groups { Group }
import ./history { Cut, History }
import ./log { Entry }
import ./runner { Outcome }
import ./search { Gap, Search }
import ./tree { Tree }
import ./trials { Budget, Jobs, Stop, Trials }

// Enough that the jobs are seldom idle while the last of a batch finishes.
const max_batch_cuts = 1024

// Making a cut and recording its result take time for each change in the history, and that holds up
// everything else. This many changes, over all of a batch's cuts, take under a second.
const max_batch_changes = 1 << 24

pub type Coverage = complete | partial(Stop, List<Gap>)

pub data Exploration {
  cuts: Size,
  states: Size,
  failed: Size,
  groups: List<Group>,
  coverage: Coverage,
}

pub fn explore<E>(
  history: History,
  entries: [Entry],
  budget: Budget,
  test: concurrent fn(Tree, Int) -> Outcome? fails E,
) -> Exploration fails E {
  var tried = Trials(budget)
  coverage = test_cuts(history, edit tried, batch_size(history, budget.jobs), test)
  cuts = tried.cuts_tested

  // A search that used the whole budget would leave nothing for shrinking.
  tried.renew_budget()
  found = groups.group_failures(
    history,
    entries,
    edit tried,
    coverage is :complete,
    budget.grouping_grace,
    test,
  )
  Exploration {
    cuts,
    states: tried.states_tested(),
    failed: tried.failures.size,
    groups: found,
    coverage,
  }
}

fn batch_size(history: History, jobs: Jobs) -> Size {
  min(max(max_batch_changes / (history.changes.size + 1), jobs), max_batch_cuts)
}

fn test_cuts<E>(
  history: History,
  edit tried: Trials,
  batch_cuts: Size,
  test: concurrent fn(Tree, Int) -> Outcome? fails E,
) -> Coverage fails E {
  var cuts = Search(history)
  loop {
    if cuts.is_finished() { return :complete }
    if tried.stop() is some(stop) { return :partial(stop, cuts.gaps(history)) }

    var batch = List<Cut>()
    while batch.size < batch_cuts and tried.stop() is none and cuts.next(history) is some(cut) {
      batch.push(cut)
    }

    for i, result in tried.test_all(history, batch, test) {
      if result is not :untested { continue }
      if tried.stop() is none {
        panic("a cut is only left untested when the work has to stop")
      }

      cuts.give_back(history, batch[i])
    }
  }
}
