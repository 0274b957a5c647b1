import ./helpers { sketch, tree_of }

// Three bytes of a file are overwritten. The third needs the second, and line 4 flushes the first.
fn example() -> History {
  changes = [
    Change { line: 1, edits: [:write(1, 0, "a".bytes)], needs: [], durable_from: 4 },
    Change { line: 2, edits: [:write(1, 1, "b".bytes)], needs: [] },
    Change { line: 3, edits: [:write(1, 2, "c".bytes)], needs: [1] },
  ]

  History { start: tree_of([("f", "...")]), changes, commits: [], last_line: 5 }
}

fn state(moment: Line, wanted: [Bool]) -> Text {
  sketch(example().state_after(example().cut(moment, wanted)))
}

test "a cut keeps what's wanted, if it can" {
  expect state(3, [false, true, true]) == "f=.bc"
  expect state(3, [true, false, true]) == "f=a.."
  expect state(2, [true, true, true]) == "f=ab."
  expect state(4, [false, false, false]) == "f=a.."
}

test "impossible cuts aren't allowed" {
  expect example().allows(3, [false, true, true])
  expect not example().allows(2, [false, true, true])
  expect not example().allows(4, [false, true, true])
  expect not example().allows(3, [true, false, true])
}

test "a state stays possible until something that it lacks is flushed" {
  history = example()
  expect history.last_moment(history.cut(0, [false, false, false])) == 3
  expect history.last_moment(history.cut(1, [true, false, false])) == 5
}

test "what came after the cut isn't lost" {
  expect example().lost(example().cut(2, [false, true, false])) == [0]
}

test "a change brings what it needs" {
  expect example().with_needs([false, false, true]) == [false, true, true]
}
