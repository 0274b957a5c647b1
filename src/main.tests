// These tests run the real main on a simulated machine.
import server/scenarios { CommandResult, read_file, run_command, write_file }
import ./helpers { NoHoles }
import ./holes { Holes }

with Holes = NoHoles {}

const replace_log = """
  create new
  append new "two"
  rename new data
  fsync .
  commit two
  """

fn with_tool(scene: fn()) {
  scenarios.run(main, autostart: false, files: [("start/data", "one"), ("log", replace_log)], scene)
}

fn refusal(message: Str) -> CommandResult {
  CommandResult { exit_code: 2, stderr: "powercut: {message}\n" }
}

test "rebuilds a case" with scenarios {
  with_tool(() => {
    expect run_command("rebuild start log 5:2 empty") == CommandResult {}
    expect run_command("rebuild start log 3:3 early") == CommandResult {}
    expect read_file("empty/data") == ""
    expect read_file("early/data") == "one" and read_file("early/new") == "two"
    expect read_file("start/data") == "one"
  })
}

test "doesn't rebuild what the rules forbid" with scenarios {
  with_tool(() => {
    expect run_command("rebuild start log 5:2 out --rules journaled")
      == refusal("no power cut can leave that under these rules")
    expect read_file("out/data") is none
  })
}

test "never rebuilds over a folder, or in the starting one" with scenarios {
  with_tool(() => {
    write_file("mine/data", "precious")
    expect run_command("rebuild start log 5 mine") == refusal("mine: it already exists")
    expect read_file("mine/data") == "precious"
    expect run_command("rebuild start log 5 start/out")
      == refusal("start/out is in the starting folder, which mustn't change")
  })
}

test "says what's wrong with its input" with scenarios {
  with_tool(() => {
    write_file("bad", "sync\nunlink other\n")
    expect run_command("rebuild start bad 0 out")
      == refusal("line 2 of the log: other doesn't exist")
    expect run_command("rebuild nowhere log 0 out") == refusal("nowhere: no such file or folder")
    expect run_command("rebuild start log 0 out --rules ext9")
      == refusal("\"ext9\" isn't a rule or a preset; `powercut rules` lists them")
  })
}

test "lists the rules" with scenarios {
  with_tool(() => {
    expect run_command("rules").stdout.contains("posix       atomic-rename\n")
  })
}
