import random
import ./helpers { sketch }
import ./history { Commit }
import ./runner { Outcome }
import ./trials { Budget, Cost, Failure }

const lines = `create g; write f 0 "ABCDEFGH"; fsync g; rename g h; commit one; create i`

fn example() -> History { helpers.history_of(lines, "weakest") }

fn report_of(case: Str, fault: Fault, output: Str = "", failed: Size = 3) -> Text {
  cost = Cost { lost_operations: 0, lost_changes: 0, moment: 0 }
  failure = Failure { state: [0; 32], case: cases.parse(case), cost, fault, output }
  group = Group {
    example: failure,
    smallness: :fewest,
    symptom: :lost_commit,
    cause: Set(),
    states: 3,
  }

  found = Exploration { cuts: 1200, states: 40, failed, groups: [group], coverage: :complete }
  text(example(), log.parse(lines.replace(";", "\n")), found, "powercut rebuild s log")
}

test "a failure says what was lost, and how to rebuild it" {
  expected = """
    Failure 1: commit one is lost, though it was acknowledged at line 5 (3 states like this)
      Power is cut after line 5: commit one
      2 lost operations, the fewest possible:
        line 2: write f (only bytes 0-3, 6-7 and the new size)
        line 4: rename g h (only the new name)
      | recovered
      Rebuild: powercut rebuild s log 5:2.1-2,2.6-7,4.1 failure-1

    Tested 40 distinct states from 1,200 cuts: 3 failed.
    Complete: every possible state was tested.

    """

  lost = Fault.lost(Commit { line: 5, name: "one" })
  expect report_of("5:2.1-2,2.6-7,4.1", lost, "recovered\n") == expected
}

test "a failure can need no loss at all" {
  expect report_of("0", :broke(:check, :killed(11))).starts_with(
    "Failure 1: the check was killed by SIGSEGV (3 states like this)\n"
      + "  Power is cut before the first operation\n  No operation is lost\n"
  )
}

test "failures that weren't grouped are still counted" {
  expect report_of("0", :broke(:check, :hung), failed: 5).contains(
    "Interrupted before grouping 2 more failed states.\nTested 40 distinct states from 1,200 cuts: 5 failed."
  )
}

test "a command's output can't control the terminal" {
  expect not report_of("0", :broke(:recovery, :hung), "\u{1b}[2Jgone").contains("\u{1b}")
}

test "an incomplete search says what's left" {
  gaps = [(1, 0), (2, 3), (4, 3), (6, 0)].map(((line, skips)) => Gap { line, skips })
  expect coverage_text(example(), :partial(:out_of_time, gaps)).lines() == [
    "INCOMPLETE: the search reached --max-time. Unexplored, by the line of a cut's newest surviving change:",
    "  lines 1, 6: cuts of any kind, even those that skip no earlier change",
    "  lines 2-4: cuts that skip 3 or more earlier changes (those that skip fewer were all tested)",
  ]
}

test "a long list of ranges still says where the rest are" {
  expect spans_text(List.filled_by(30, i => (10 * i, 10 * i + 1)))
    .ends_with("190-191 and 10 more ranges in 200-291")
}

// Reports on a search of this log, whose recovery fails if `is_bad` says so of a state's sketch.
fn report_after(log_lines: [Text], max_cuts: Size, is_bad: concurrent fn(Str) -> Bool) -> Text {
  (history, entries) = (helpers.history_of(log_lines.join(";")), log.parse(log_lines.join("\n")))
  found = explorer.explore(history, entries, Budget { jobs: 2, max_cuts }, (state, _) => {
    Outcome { fault: if is_bad(sketch(state)) { :broke(:recovery, :exited(1)) } else { none } }
  })

  text(history, entries, found, "rebuild")
}

test "a cut that's shrunk to before an operation isn't said to come after it" {
  opening: List<Text> = ["create LOCK", "# the manifest", "create MANIFEST"]
  log_lines = opening + List.filled_by(200, i => "create seg{i}")
  report = report_after(log_lines, 60, state => state != "f=old" and not state.contains("MANIFEST"))
  expect report.lines()[1..3]
    == ["  Power is cut after line 1: create LOCK", "  No operation is lost"]
}

// The recovery fails if the state has anything new, but lacks one of the first files.
test "each line that a report quotes is that line of the log" (seed: u64) {
  var rng = random.new(seed), log_lines = List<Text>()
  for i in 0..150 {
    for _ in 0..rng.below(3) {
      log_lines.push(if rng.below(2) == 0 { "" } else { "# next" })
    }

    log_lines.push("create g{i}")
  }

  wanted = "g{rng.below(5)}="
  report = report_after(log_lines, 1 + rng.below(80), state => {
    state != "f=old" and not state.contains(wanted)
  })

  for line in report.lines().filter(line => line.contains(": create")) {
    (number, quoted) = (line.cut_text("line ").1 else panic("it names a line")).cut_text(": ")
    expect quoted == log_lines[(number.to_int() else panic("that's a number")) - 1]
  }
}
