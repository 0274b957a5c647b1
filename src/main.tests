// These tests run the real main on a simulated machine.
import exec { Script }
import server/scenarios { CommandResult, read_file, run_command, write_file }
import ./helpers { NoHoles }
import ./holes { Holes }

with scenarios
with Holes = NoHoles {}

const replace_log = """
  create new
  append new "two"
  rename new data
  fsync .
  commit two
  """

fn with_tool(scene: fn()) {
  scenarios.run(main, autostart: false, files: [("start/data", "one"), ("log", replace_log)], scene)
}

fn refusal(message: Str) -> CommandResult {
  CommandResult { exit_code: 2, stderr: "powercut: {message}\n" }
}

test "rebuilds a case" {
  with_tool(() => {
    expect run_command("rebuild start log 5:2 empty") == CommandResult {}
    expect run_command("rebuild start log 3:3 early") == CommandResult {}
    expect read_file("empty/data") == ""
    expect read_file("early/data") == "one" and read_file("early/new") == "two"
    expect read_file("start/data") == "one"
  })
}

test "reads a case from standard input" {
  with_tool(() => {
    expect run_command("rebuild start log - early", input: "3:3\n") == CommandResult {}
    expect read_file("early/data") == "one" and read_file("early/new") == "two"
  })
}

test "doesn't rebuild what the rules forbid" {
  with_tool(() => {
    expect run_command("rebuild start log 5:2 out --rules journaled")
      == refusal("no power cut can leave that under these rules")
    expect read_file("out/data") is none
  })
}

test "never rebuilds over a folder, or in the starting one" {
  with_tool(() => {
    write_file("mine/data", "precious")
    expect run_command("rebuild start log 5 mine") == refusal("mine: it already exists")
    expect read_file("mine/data") == "precious"
    expect run_command("rebuild start log 5 start/out")
      == refusal("start/out is in the starting folder, which mustn't change")
  })
}

test "says what's wrong with its input" {
  with_tool(() => {
    write_file("bad", "sync\nunlink other\n")
    expect run_command("rebuild start bad 0 out")
      == refusal("line 2 of the log: other doesn't exist")
    expect run_command("rebuild nowhere log 0 out") == refusal("nowhere: no such file or folder")
    expect run_command("rebuild start log 0 out --rules ext9")
      == refusal("\"ext9\" isn't a rule or a preset; `powercut rules` lists them")
  })
}

test "lists the rules" {
  with_tool(() => {
    expect run_command("rules").stdout.contains("posix       atomic-rename\n")
  })
}

// Explores with commands that do the same whatever the state is.
fn explore_with(check_output: Str, options: Str) -> CommandResult {
  Exec.register("/bin/sh", Script {}, ["recover"])
  Exec.register("/bin/sh", Script { steps: [:stdout(check_output)] }, ["check"])
  run_command("explore start log --recover recover --check check {options}")
}

test "exits with 0 only if every state was tested, and passed" {
  with_tool(() => {
    stdout = "Tested 7 distinct states from 9 cuts: none failed.\nComplete: every possible state was tested.\n"
    expect explore_with("has two", "") == CommandResult { stdout }

    partial = explore_with("has two", "--max-cuts 3")
    expect partial.exit_code == 3 and partial.stdout.contains("INCOMPLETE")
  })
}

test "a lost commit is a failure, though both commands succeed" {
  with_tool(() => {
    result = explore_with("all is well", each("", "--max-cuts 9"))
    expect result.exit_code == 1
    expect result.stdout.starts_with("Failure 1: commit two is lost")
    expect result.stdout.contains(" rebuild --rules posix --sector 512 start log 5 failure-1\n")
  })
}

test "refuses limits that make no sense" {
  with_tool(() => {
    expect explore_with("", "--memory lots") == refusal("--memory has to be a size, such as 512M")
    expect explore_with(
      "",
      each("--jobs 0", "--timeout 0s", "--sector 0", "--max-cuts 0"),
    ).exit_code == 2
  })
}
