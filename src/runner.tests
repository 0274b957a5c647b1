import exec { FakeExec, FakeStreams, Script, Scripts }
import system { FakeDisk }
import ./helpers { tree_of }
import ./tree { Node, Slot }

with Fs, Disk, FileInfo, FileControl = FakeDisk.new()
with Exec, Scripts = FakeExec.new(), Net = FakeStreams.new()

const saved = Commit { line: 2, name: "saved" }

fn outcome_of(recover: Script, check: Script) -> Outcome? {
  Exec.register("/bin/sh", recover, ["recover"])
  Exec.register("/bin/sh", check, ["check"])
  limits = Limits { timeout: 10s, memory_bytes: 1 << 30, open_files: 64 }
  commands = Commands { recover: "recover", check: "check", limits }
  outcome = test_state(tree_of([("f", "x")]), [saved], commands, "/scratch", 1)
  expect not io.exists("/scratch/1")
  outcome
}

test "a state passes if the check finds the commit" {
  expect outcome_of(Script {}, Script { steps: [:stdout("has saved\n")] })
    == Outcome { fault: none }
  expect Exec.calls == [["/bin/sh", "-c", "recover"], ["/bin/sh", "-c", "check"]]
}

test "only the check's standard output can vouch for a commit" {
  recover = Script { steps: [:stdout("has saved")] }
  check = Script { steps: [:stderr("has saved")] }
  expect outcome_of(recover, check)
    == Outcome { fault: :lost(saved), output: "has saved\nhas saved\n" }
}

test "the check isn't run after a failed recovery" {
  recover = Script { code: 3, steps: [:stderr("/scratch/1/state/f is torn")] }
  expect outcome_of(recover, Script {})
    == Outcome { fault: :broke(:recovery, :exited(3)), output: "$STATE/f is torn\n" }
  expect Exec.calls.size == 1
}

test "a command that hangs is killed, even if it ignores signals" {
  check = Script { steps: [:stdout("has saved\n"), :sleep(1h)], ignores_signals: true }
  began = Clock.monotonic()
  expect outcome_of(Script {}, check)?.fault == :broke(:check, :hung)
  expect Clock.monotonic() - began < 11s
}

test "only the end of a long output is kept" {
  recover = Script { code: 1, steps: [:stdout("{"chatter\n".repeat(9000)}the end\n")] }
  output = outcome_of(recover, Script {})?.output else ""
  expect output.size == max_output_bytes and output.ends_with("the end\n")
}

test "a canceled run gives no verdict" {
  expect tasks.limit_waits(1s, () => outcome_of(Script { steps: [:sleep(5s)] }, Script {})) is none
}

test "a shell that won't start isn't the state's fault" {
  expect outcome_of(Script { runnable: false }, Script {}) fails CannotRun { .. }
}

test "a state with read-only folders is still removed" {
  var state = tree_of([("f", "x")])
  locked = state.add(Node { mode: each(0o555, 0), body: :folder(Map()) })
  state.apply(:bind(Slot { folder: tree.top, name: "locked" }, locked))
  state.apply(:bind(Slot { folder: locked, name: "g" }, 1))
  io.make_folders("/scratch/1/state")
  folders.build(state, io.Folder.open_to_edit("/scratch/1/state"))
  expect io.remove_tree("/scratch/1/state/locked") fails io.Error { reason: :denied, .. }

  scratch.remove("/scratch/1")
  expect not io.exists("/scratch/1")
}
