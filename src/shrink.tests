import ./cases
import ./helpers { sketch }
import ./trials { Budget }

// Shrinks a case of a log, for a recovery whose exit code depends on the state's sketch.
fn shrunk(
  lines: Str,
  case: Str,
  max_cuts: Size,
  exit_code: concurrent fn(Str) -> Int,
) -> (Text, Bool) {
  history = helpers.history_of(lines)
  var tried = Trials(Budget { jobs: 2, max_cuts })
  cut = cases.parse(case).cut(history)
  [:failed(failure)] = tried.test_all(
    history,
    [cut],
    (state, _) => exiting(exit_code(sketch(state))),
  ) else panic("the case fails")
  result = shrink(history, failure, edit tried, (state, _) => exiting(exit_code(sketch(state))))
  (result.failure.case.text(), result.is_finished)
}

fn exiting(code: Int) -> Outcome? {
  Outcome { fault: if code == 0 { none } else { :broke(:recovery, :exited(code)) } }
}

fn creates(count: Int) -> Text { List.filled_by(count, i => "create g{i + 1}").join(";") }

fn lacks(state: Str, numbers: [Int]) -> Int {
  if state.contains("g200=") and numbers.all(n => not state.contains("g{n}=")) { 1 } else { 0 }
}

test "finds the few losses that matter among many, in few tries" {
  expect shrunk(creates(200), "200:1-199", 400, state => lacks(state, [17, 140]))
    == ("200:17,140", true)
}

test "says so if the budget ends first" {
  expect not shrunk(creates(200), "200:1-199", 5, state => lacks(state, [17, 140])).1
}

test "finds the one sector of a write that matters" {
  result = shrunk(
    `write f 0 "ABCDEF"; create g`,
    "2:1",
    99,
    s => if s.contains("g=") and not s.contains("CD") { 1 } else { 0 },
  )
  expect result == ("2:1.2", true)
}

test "doesn't slip into another kind of failure" {
  expect shrunk(creates(200), "200:1-199", 999, state => lacks(state, [5]) + lacks(state, [5, 9]))
    == ("200:5,9", true)
}

test "cuts earlier, if a loss only matters because the operation mustn't be there" {
  result = shrunk(creates(3), "3:1,3", 99, state => if state == "f=old g2=" { 1 } else { 0 })
  expect result == ("2:1", true)
}
