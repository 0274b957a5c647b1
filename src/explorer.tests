import tasks
import ./cases
import ./helpers { sketch }

const plenty = Budget { jobs: 4, max_cuts: 100_000 }
const passed = Outcome { fault: none }

// Watches the recoveries, which run at the same time.
type Watch { seen: List<Text> = [], running: Set<Int> = Set(), most_running: Size = 0 }

shared port Lab = Watch { begin, end, summary }

fn Watch.begin(edit self, state: Text, number: Int) -> Bool {
  @seen.push(state)
  @most_running = max(@most_running, @running.size + 1)
  @running.add(number)
}

fn Watch.end(edit self, number: Int) { @running.swap_remove(number) }
fn Watch.summary(self) -> (List<Text>, Size) { (@seen.sorted(), @most_running) }

with Lab = Watch {}

fn pass_slowly(state: Tree, number: Int) -> Outcome? {
  expect Lab.begin(sketch(state), number)
  is_done = tasks.sleep(1s) is :woke
  Lab.end(number)
  if is_done { passed } else { none }
}

fn creates(count: Int) -> Text { List.filled_by(count, i => "create g{i}").join(";") }

fn explore_log(
  lines: Str,
  budget: Budget,
  test: concurrent fn(Tree, Int) -> Outcome?,
) -> Exploration {
  explore(helpers.history_of(lines), log.parse(lines.replace(";", "\n")), budget, test)
}

test "a state that several cuts leave is tested once" {
  found = explore_log("create g; unlink g; create g; unlink g", plenty, pass_slowly)
  expect (found.cuts, found.states, found.failed) == (5, 2, 0)
  expect found.groups.is_empty() and found.coverage == :complete
  expect Lab.summary().0 == ["f=old", "f=old g="]
}

test "as many recoveries run at once as were asked for, over several batches" {
  exploration = explore_log(creates(11), plenty, pass_slowly)
  (seen, most_running) = Lab.summary()
  expect exploration.coverage == :complete and exploration.states == 2048
  expect seen.size == 2048 and Set.of(seen).size == 2048 and most_running == 4
}

test "the search is complete only if the budget covers every cut" {
  max_cuts = each(1..=9)
  exploration = explore_log(creates(3), Budget { jobs: 2, max_cuts }, pass_slowly)
  expect exploration.cuts == min(max_cuts, 8)
  expect (exploration.coverage is :complete) == (max_cuts >= 8)
}

test "no recovery starts after the time is up" {
  exploration = explore_log(creates(8), Budget { ..plenty, max_time: 2500ms }, pass_slowly)
  expect exploration.states == 12 and exploration.coverage is :partial(:out_of_time, _)
}

test "a recovery that's interrupted counts as unexplored" {
  one_at_a_time = Budget { ..plenty, jobs: 1 }
  exploration = tasks.limit_waits(1500ms, () => explore_log(creates(1), one_at_a_time, pass_slowly))
  expect exploration.states == 1
  expect exploration.coverage == :partial(:interrupted, [Gap { line: 1, skips: 0 }])
}

test "a state that passes early still fails if it can outlast a commit" {
  (lines, expected) = each(("create g; commit a; fsync .", 1), ("create g; fsync .; commit a", 0))
  history = helpers.history_of(lines)
  exploration = explore_log(lines, plenty, (state, _) => {
    if sketch(state).contains("g=") { passed } else { Outcome { fault: :lost(history.commits[0]) } }
  })

  expect exploration.groups.size == expected
}

fn complaint(message: Str) -> Outcome? {
  Outcome { fault: :broke(:recovery, :exited(1)), output: "starting\n{message}\n" }
}

// Once `done` exists, it wants the index and every segment. Without `lock`, it fails another way.
fn picky_recovery(state: Tree, _number: Int) -> Outcome? {
  names = sketch(state)
  if not names.contains("done=") { return passed }
  if not names.contains("lock=") { return complaint("no lock") }
  wanted = ["index=", "seg1=", "seg2=", "seg3="]
  if wanted.find_where(name => not names.contains(name)) is some(i) {
    complaint("error {i}")
  } else {
    passed
  }
}

const picky_log = "create seg1; create seg2; create seg3; create index; create lock; create done"

fn summary(exploration: Exploration) -> List<Text> {
  exploration.groups.map(group => "{group.example.case.text()} {group.smallness} {group.states}")
}

test "failures are grouped by symptom and cause, each with its fewest losses" {
  expect summary(explore_log(picky_log, plenty, picky_recovery))
    == ["6:1 fewest 14", "6:4 fewest 1", "6:5 fewest 16"]
}

test "after a partial search, failures are shrunk, and none is called the fewest" {
  exploration = explore_log(picky_log, Budget { jobs: 4, max_cuts: 40 }, picky_recovery)
  expect exploration.coverage is :partial(:out_of_cuts, _)
  expect exploration.groups.map(group => group.example.case.text()) == ["6:1", "6:4", "6:5"]
  expect exploration.groups.all(group => group.smallness == :irreducible)
}

test "after an interruption, failures are only grouped for a while, but all are counted" {
  (grouping_grace, grouped) = each((0s, 1), (2s, 8))
  budget = Budget { ..plenty, grouping_grace }
  exploration = tasks.limit_waits(2500ms, () => explore_log(creates(8), budget, (state, number) => {
    if pass_slowly(state, number) is none { none } else { complaint("broken") }
  }))

  expect exploration.failed == 8 and exploration.groups.sum(group => group.states) == grouped
}

// The recovery rejects an arbitrary share of the states, with one of two exit codes.
test "any example really fails, and a complete search finds the fewest losses" (
  salt: u8,
  max_cuts: u8,
) {
  lines = `create a; write f 0 "ABC"; rename a b; link f c; fsync f; unlink b`
  history = helpers.history_of(lines)
  exploration = explore_log(lines, Budget { jobs: 3, max_cuts }, (state, _) => salted(state, salt))
  for group in exploration.groups {
    state = history.state_after(cases.parse(group.example.case.text()).cut(history))
    expect salted(state, salt)?.fault == group.example.fault
  }

  if exploration.coverage is not :complete { return }
  var fewest = List<Size>(), failing = Set<Text>()
  for moment in 0..=6 {
    for bits in 0..1 << history.changes.size {
      cut = history.cut(moment, List.filled_by(history.changes.size, id => ((bits >> id) & 1) == 1))
      if salted(history.state_after(cut), salt) == passed { continue }
      fewest.push(history.lost_lines(cut).size)
      failing.add(sketch(history.state_after(cut)))
    }
  }

  expect exploration.groups.first()?.example.cost.lost_operations == fewest.min()
  expect exploration.groups.sum(group => group.states) == failing.size
  expect exploration.failed == failing.size
}

fn salted(state: Tree, salt: u8) -> Outcome? {
  code = Int(state.fingerprint()[0] ^ salt) % 16
  if code is 1 | 2 { Outcome { fault: :broke(:check, :exited(code)) } } else { passed }
}
