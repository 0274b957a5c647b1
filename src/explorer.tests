import tasks
import ./helpers { sketch }

const plenty = Budget { jobs: 4, max_cuts: 100_000 }
const passed = Outcome { fault: none }

// Watches the recoveries, which run at the same time.
type Watch { seen: List<Text> = [], running: Set<Int> = Set(), most_running: Size = 0 }

shared port Lab = Watch { begin, end, summary }

fn Watch.begin(edit self, state: Text, number: Int) -> Bool {
  @seen.push(state)
  @most_running = max(@most_running, @running.size + 1)
  @running.add(number)
}

fn Watch.end(edit self, number: Int) { @running.swap_remove(number) }
fn Watch.summary(self) -> (List<Text>, Size) { (@seen.sorted(), @most_running) }

with Lab = Watch {}

fn pass_slowly(state: Tree, number: Int) -> Outcome? {
  expect Lab.begin(sketch(state), number)
  is_done = tasks.sleep(1s) is :woke
  Lab.end(number)
  if is_done { passed } else { none }
}

fn creates(count: Int) -> History {
  helpers.history_of(List.filled_by(count, i => "create g{i}").join(";"))
}

test "a state that several cuts leave is tested once" {
  history = helpers.history_of("create g; unlink g; create g; unlink g")
  expect explore(history, plenty, pass_slowly)
    == Exploration { cuts: 5, states: 2, failed_states: 0, coverage: :complete }
  expect Lab.summary().0 == ["f=old", "f=old g="]
}

test "as many recoveries run at once as were asked for, over several batches" {
  exploration = explore(creates(11), plenty, pass_slowly)
  (seen, most_running) = Lab.summary()
  expect exploration.coverage == :complete and exploration.states == 2048
  expect seen.size == 2048 and Set.of(seen).size == 2048 and most_running == 4
}

test "the search is complete only if the budget covers every cut" {
  max_cuts = each(1..=9)
  exploration = explore(creates(3), Budget { jobs: 2, max_cuts }, pass_slowly)
  expect exploration.cuts == min(max_cuts, 8)
  expect (exploration.coverage is :complete) == (max_cuts >= 8)
}

test "no recovery starts after the time is up" {
  exploration = explore(creates(8), Budget { ..plenty, max_time: 2500ms }, pass_slowly)
  expect exploration.states == 12 and exploration.coverage is :partial(:out_of_time, _)
}

test "a recovery that's interrupted counts as unexplored" {
  one_at_a_time = Budget { ..plenty, jobs: 1 }
  exploration = tasks.limit_waits(1500ms, () => explore(creates(1), one_at_a_time, pass_slowly))
  expect exploration.states == 1
  expect exploration.coverage == :partial(:interrupted, [Gap { line: 1, skips: 0 }])
}

test "a state that passes early still fails if it can outlast a commit" {
  (lines, expected) = each(("create g; commit a; fsync .", 1), ("create g; fsync .; commit a", 0))
  history = helpers.history_of(lines)
  exploration = explore(history, plenty, (state, _) => {
    if sketch(state).contains("g=") { passed } else { Outcome { fault: :lost(history.commits[0]) } }
  })

  expect exploration.failed_states == expected
}
