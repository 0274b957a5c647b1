// Tests the cuts that the search gives, until it has no more or the budget runs out, and then
// groups what failed.
import ./groups { Group }
import ./history { Cut, History }
import ./log { Entry }
import ./runner { Outcome }
import ./search { Gap, Search }
import ./tree { Tree }
import ./trials { Budget, Stop, Trials }

// Enough that the jobs are seldom idle while the last of a batch finishes.
const batch_size = 1024

pub type Coverage = complete | partial(Stop, List<Gap>)

pub data Exploration { cuts: Size, states: Size, groups: List<Group>, coverage: Coverage }

pub fn explore<E>(
  history: History,
  entries: [Entry],
  budget: Budget,
  test: concurrent fn(Tree, Int) -> Outcome? fails E,
) -> Exploration fails E {
  var tried = Trials(budget)
  coverage = test_cuts(history, edit tried, test)
  cuts = tried.cuts_tested

  // A search that used the whole budget would leave nothing for shrinking.
  tried.renew_budget()
  found = groups.group_failures(history, entries, edit tried, coverage is :complete, test)
  Exploration { cuts, states: tried.states_tested(), groups: found, coverage }
}

fn test_cuts<E>(
  history: History,
  edit tried: Trials,
  test: concurrent fn(Tree, Int) -> Outcome? fails E,
) -> Coverage fails E {
  var cuts = Search(history)
  loop {
    if tried.stop() is some(stop) {
      gaps = cuts.gaps(history)
      return if gaps.is_empty() { :complete } else { :partial(stop, gaps) }
    }

    var batch = List<Cut>()
    while batch.size < batch_size and cuts.next(history) is some(cut) { batch.push(cut) }
    if batch.is_empty() { return :complete }

    for i, result in tried.test_all(history, batch, test) {
      if result is not :untested { continue }
      if tried.stop() is none {
        panic("a cut is only left untested when the work has to stop")
      }

      cuts.give_back(history, batch[i])
    }
  }
}
