import ./helpers

const commits: List<Commit> = [Commit { line: 3, name: "a" }, Commit { line: 7, name: "b" }]

test "a state passes if both commands succeed and every commit is found" {
  expect judge(:exited(0), :exited(0), commits, [true, true]) is none
  expect judge(:exited(0), :exited(0), [], []) is none
}

test "the first command that fails is blamed" {
  expect judge(:hung, :exited(1), commits, [true, true]) == :broke(:recovery, :hung)
  expect judge(:exited(0), :killed(9), commits, [false, true]) == :broke(:check, :killed(9))
}

test "the earliest missing commit is the one that's lost" {
  expect judge(:exited(0), :exited(0), commits, [false, false]) == :lost(commits[0])
  expect judge(:exited(0), :exited(0), commits.reversed(), [false, false]) == :lost(commits[0])
}

test "a missing commit only matters if the state can outlast its acknowledgment" {
  careless = helpers.history_of("create g; commit a; fsync .")
  careful = helpers.history_of("create g; fsync .; commit a")
  expect first_failure(careless, careless.cut(0, [false]), :lost(careless.commits[0]))?.moment == 2
  expect first_failure(careful, careful.cut(0, [false]), :lost(careful.commits[0])) is none
}
