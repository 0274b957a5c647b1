// Tests the cuts that the search gives, until it has no more or the budget runs out, and then
// groups what failed.
import ./groups { Group }
import ./history { Cut, History }
import ./log { Entry }
import ./runner { Outcome }
import ./search { Gap, Search, first_moment, is_possible }
import ./tree { Fingerprint, Tree }
import ./trials { Budget, Jobs, Stop, Trials, fingerprint_after, is_wrong }

// Enough that the jobs are seldom idle while the last of a batch finishes.
const max_batch_cuts = 1024

// Making a cut and recording its result take time for each change in the history, and that holds up
// everything else. This many changes, over all of a batch's cuts, take under a second.
const max_batch_changes = 1 << 24

pub type Coverage = complete | partial(Stop, List<Gap>)

pub data Exploration {
  cuts: Size,
  states: Size,
  failed: Size,
  groups: List<Group>,
  coverage: Coverage,
  outcomes: ProofOnly<Map<Fingerprint, Outcome>> = proof_only(Map()),
}

// The cuts that stand for all others: each set of changes that a power cut could leave, at the
// first moment that it could.
pub spec fn is_due(history: History, cut: Cut) -> Bool {
  is_possible(history, cut.kept) and cut.moment == first_moment(history, cut.kept)
}

pub spec fn Coverage.admits(self, cut: Cut) -> Bool {
  self is :partial(_, gaps) and any gap in gaps { gap.line == cut.moment }
}

// Whether the cut's state was tested, and there's a failure to report if it's wrong.
pub spec fn Exploration.has_judged(self, history: History, cut: Cut) -> Bool {
  fingerprint_after(history, cut) is some(state)
    and @outcomes.get(state) is some(outcome)
    and (not @groups.is_empty() or not is_wrong(outcome, history, cut))
}

pub fn explore<E>(
  history: History,
  entries: [Entry],
  budget: Budget,
  test: concurrent fn(Tree, Int) -> Outcome? fails E,
) -> Exploration fails E {
  // Every possible cut is judged, unless the coverage is partial and names its line.
  claim if succeeds {
    every cut: Cut {
      if is_due(history, cut) {
        result.has_judged(history, cut) or result.coverage.admits(cut)
      }
    }
  }

  claim if succeeds { result.groups.is_empty() == (result.failed == 0) }

  var tried = Trials(budget)
  coverage = test_cuts(history, edit tried, batch_size(history, budget.jobs), test)
  cuts = tried.cuts_tested

  // A search that used the whole budget would leave nothing for shrinking.
  tried.renew_budget()
  found = groups.group_failures(
    history,
    entries,
    edit tried,
    coverage is :complete,
    budget.grouping_grace,
    test,
  )
  Exploration {
    cuts,
    states: tried.states_tested(),
    failed: tried.failures.size,
    groups: found,
    coverage,
    outcomes: proof_only(tried.outcomes),
  }
}

fn batch_size(history: History, jobs: Jobs) -> Size {
  min(max(max_batch_changes / (history.changes.size + 1), jobs), max_batch_cuts)
}

fn test_cuts<E>(
  history: History,
  edit tried: Trials,
  batch_cuts: Size,
  test: concurrent fn(Tree, Int) -> Outcome? fails E,
) -> Coverage fails E {
  claim if succeeds {
    every cut: Cut {
      if is_due(history, cut) { tried.has_judged(history, cut) or result.admits(cut) }
    }
  }

  var cuts = Search(history)
  loop {
    invariant every due: Cut {
      if is_due(history, due) {
        tried.has_judged(history, due) or cuts.has_left(history, due.kept)
      }
    }

    if cuts.is_finished() { return :complete }
    if tried.stop() is some(stop) { return :partial(stop, cuts.gaps(history)) }

    batch = next_batch(history, edit cuts, tried, batch_cuts)
    results = tried.test_all(history, batch, test)
    for i, result in results {
      invariant every due: Cut {
        if is_due(history, due) {
          tried.has_judged(history, due) or cuts.has_left(history, due.kept) or batch[i..].has(due)
        }
      }

      if result is not :untested { continue }
      if tried.stop() is none {
        panic("a cut is only left untested when the work has to stop")
      }

      cuts.give_back(history, batch[i])
    }
  }
}

fn next_batch(history: History, edit cuts: Search, tried: Trials, size: Size) -> List<Cut> {
  claim every due: Cut {
    if is_due(history, due) and (old cuts).has_left(history, due.kept) {
      cuts.has_left(history, due.kept) or result.has(due)
    }
  }

  var batch = List<Cut>()
  while batch.size < size and tried.stop() is none { batch.push(cuts.next(history) else break) }

  batch
}
