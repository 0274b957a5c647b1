import ./helpers
import ./history { Change }
import ./tree { Tree }

type Small = Int where 0 <= it <= 7

// A change with any needs, which may share its line with the one before.
data Sample { needs: List<Small>, starts_line: Bool, flushed_after: Small? }

fn history_from(samples: [Sample]) -> History {
  var changes = List<Change>(), line: Line = 1
  for id, sample in samples.first_items(8) {
    if sample.starts_line { line += 1 }
    needs =
      sample.needs.first_items(2).filter_map(need => if need < id { Size.of(need) } else { none })
    durable_from = if sample.flushed_after is some(wait) { line + 1 + wait } else { 99 }
    changes.push(Change { line, edits: [], needs, durable_from })
  }

  for id in reverse 0..changes.size {
    for need in copy changes[id].needs {
      changes[need].durable_from = min(changes[need].durable_from, changes[id].durable_from)
    }
  }

  History { start: Tree.new(), changes, commits: [], last_line: line }
}

// Returns every set of changes that some moment allows, as the cut at the first such moment.
fn every_cut(history: History) -> List<Cut> {
  var cuts = List<Cut>()
  for bits in 0..1 << history.changes.size {
    kept = List.filled_by(history.changes.size, id => ((bits >> id) & 1) == 1)
    for moment in 0..=history.last_line {
      if history.allows(moment, kept) {
        cuts.push(history.cut(moment, kept))
        break
      }
    }
  }

  cuts
}

fn Search.next_cuts(edit self, history: History, count: Int) -> List<Cut> {
  var cuts = List<Cut>()
  while cuts.size < count and @next(history) is some(cut) { cuts.push(cut) }
  cuts
}

test "gives every possible cut exactly once" (samples: List<Sample>) {
  history = history_from(samples)
  var search = Search(history)
  (given, expected) = (search.next_cuts(history, 1000), every_cut(history))
  expect given.size == expected.size and Set.of(given) == Set.of(expected)
  expect search.gaps(history) == [] and search.is_finished()
}

test "the gaps say exactly what wasn't tested" (samples: List<Sample>, is_tested: List<Bool>) {
  history = history_from(samples)
  var search = Search(history), untested = Set.of(every_cut(history))
  for i, cut in search.next_cuts(history, is_tested.size) {
    if is_tested[i] { untested.swap_remove(cut) } else { search.give_back(history, cut) }
  }

  var expected = List<Gap>()
  for line in 0..=history.last_line {
    counts = untested.keys().filter(cut => cut.moment == line).map(cut => skip_count(history, cut))
    if counts.min() is some(skips) { expected.push(Gap { line, skips }) }
  }

  expect search.gaps(history) == expected and search.is_finished() == untested.is_empty()
}

test "a lost change that needs another lost one isn't a skip" {
  history = helpers.history_of(`write f 0 "a"; write f 1 "b"; write f 2 "c"; create g`)
  expect skip_count(history, history.cut(4, [false, false, false, true])) == 2
  expect skip_count(history, history.cut(4, [true, false, false, false])) == 0
}

test "a short search reaches all parts of a long log, and loses things there" {
  history = helpers.history_of(List.filled_by(1000, i => "create g{i}").join(";"))
  var search = Search(history)
  cuts = search.next_cuts(history, 40)
  tenth = each(0..10)
  expect cuts.any(cut => cut.moment / 100 == tenth and history.lost(cut).is_empty())
  expect cuts.any(cut => cut.moment / 100 == tenth and not history.lost(cut).is_empty())
}

test "a file that's gone for good doesn't multiply the later cuts" {
  history = helpers.history_of(`write f 0 "x" * 12; unlink f; fsync .; create g`)
  var search = Search(history)
  expect search.next_cuts(history, 10_000).count(cut => cut.moment == 4) == 1
}

test "a short search doesn't fall in step with a log that repeats itself" {
  history = helpers.history_of(List.filled_by(1000, i => "create g{i}").join(";"))
  var search = Search(history)
  period = each(2..=8)
  expect Set.of(search.next_cuts(history, 60).map(cut => cut.moment % period)).size == period
}
