// Builds a state in a scratch folder, and runs the user's commands on it.
import exec { ResourceLimit }
import io
import system
import tasks
import unix { Resource }
import ./findings { Findings }
import ./folders
import ./history { Commit }
import ./scratch
import ./tree { Tree }
import ./verdict { Ending, Fault, Run }

const max_output_bytes = 2000  // What's kept from the end of each stream.
const straggler_grace = 1s     // How long a command's children may outlive it.

// A command's time is counted in this many steps.
const timeout_steps = 100

// Unless the user says otherwise, a file may be this much larger than the state's largest.
const default_growth = 1 << 30

// These apply to each command. All but the timeout and `processes` are for each of its processes.
pub data Limits {
  timeout: Duration,
  memory_bytes: Int,
  open_files: Int,
  file_bytes: Int? = none,
  cpu_seconds: Int? = none,
  processes: Int? = none,
}

// `recover` and `check` are lines for the shell.
pub data Commands { recover: Text, check: Text, limits: Limits }

// `output` is the end of what the commands printed, kept only if there's a fault.
pub data Outcome { fault: Fault?, output: Text = "" }

// The explorer's own trouble, which says nothing about the state.
pub data CannotRun { reason: Text }

// Works in a new place in the scratch folder `top`, and removes it. Returns none if canceled.
pub fn test_state(
  state: Tree,
  commits: [Commit],
  commands: Commands,
  top: Path,
  number: Int,
) -> Outcome? {
  claim if succeeds and result is some(given) {
    any build_and_run returned found { found == given }
  }

  claim scratch.remove_place(top, number) called

  outcome = build_and_run(state, commits, commands, scratch.place(top, number)) catch e {
    scratch.remove_place(top, number)
    if tasks.is_canceled() { return none }
    fail e
  }

  // A command that a cancel cut short may look as if it had failed.
  is_canceled = tasks.is_canceled()
  scratch.remove_place(top, number)
  if is_canceled { none } else { outcome }
}

fn build_and_run(state: Tree, commits: [Commit], commands: Commands, place: Path) -> Outcome {
  // A state has no fault only if `judge` found none, from how both commands really ended.
  claim if succeeds and not (result.fault is some(:broke(_, _))) {
    run.calls.size == 2 and every run returned ended { ended.ending is :exited(0) }
  }

  claim if succeeds and not (result.fault is some(:broke(_, _))) {
    any verdict.judge(_, _, judged, found) returned fault {
      result.fault == fault
        and judged == commits
        and any Findings.finish returned named { named == found }
    }
  }

  io.make_folders("{place}/state", durable: false)
  io.make_folders("{place}/tmp", durable: false)
  folders.build(state, io.Folder.open_to_edit("{place}/state"))
  start = start_in(place, resource_limits(commands.limits, state))
  real_place = io.real_path(place)
  timeout = commands.limits.timeout

  recovery = run(commands.recover, start, timeout, real_place, _ => {})
  if not recovery.is_ok() {
    return Outcome { fault: :broke(:recovery, recovery.ending), output: recovery.output }
  }

  if harm_to_folder(place) is some(harm) {
    return Outcome { fault: :broke(:recovery, harm), output: recovery.output }
  }

  var findings = Findings(commits)
  check = run(commands.check, start, timeout, real_place, chunk => findings.add(chunk))
  fault = verdict.judge(recovery.ending, check.ending, commits, findings.finish())
  Outcome { fault, output: if fault is none { "" } else { recovery.output + check.output } }
}

// Says why the check couldn't start in the state's folder, if the recovery has seen to that.
fn harm_to_folder(place: Path) -> Ending? {
  {
    if io.stat_no_follow("{place}/state")?.kind != :folder { return :removed_folder }

    // Looking a name up takes the same right as working there, whether or not it exists.
    _ = io.stat_no_follow("{place}/state/any-name")
  } catch io.Error { reason: :denied, .. } {
    return :locked_folder
  }

  none
}

fn resource_limits(limits: Limits, state: Tree) -> List<ResourceLimit> {
  var list: List<ResourceLimit> = [
    at_most(:core, 0),
    at_most(:heap, limits.memory_bytes),
    at_most(:files, limits.open_files),
    at_most(:file_size, limits.file_bytes else (state.largest_file() + default_growth)),
  ]

  if limits.processes is some(count) { list.push(at_most(:processes, count)) }
  if limits.cpu_seconds is some(seconds) {
    // The soft limit sends SIGXCPU, which tells the user more than the hard limit's SIGKILL.
    list.push(ResourceLimit { resource: :cpu, soft: seconds, hard: seconds + 1 })
  }

  list
}

fn at_most(resource: Resource, amount: Int) -> ResourceLimit {
  ResourceLimit { resource, soft: amount, hard: amount }
}

fn start_in(place: Path, take limits: List<ResourceLimit>) -> exec.Start {
  folder: Path = "{place}/state"
  exec.Start {
    folder: folder.any_links(),  // It holds only the user's own files.
    // A tree also holds the children that leave the group or the session, as daemons do.
    group: :tree(straggler_grace),
    limits,
    settings: [
      exec.any_env("STATE", io.real_path(folder)),
      exec.any_env("TMPDIR", io.real_path("{place}/tmp")),
      exec.any_env("ORIGIN", io.real_path(".")),
    ],
  }
}

fn run(
  line: Str,
  start: exec.Start,
  timeout: Duration,
  real_place: Str,
  on_output: fn([u8]),
) -> Run {
  var printed = List<u8>()
  stop = exec.StopOptions { signal: :kill, grace: 0s, error_bytes: max_output_bytes }
  result = tasks.cancel_when(
    () => {
      exec.run_streaming(exec.any_shell("/bin/sh", line), start, stop: stop, chunk => {
        on_output(chunk)
        printed = concat([printed, chunk.last_items(max_output_bytes)]).last_items(max_output_bytes)
      }) catch e {
        e.result
      }
    },
    () => wait_out(timeout),
  )

  if result.status is not :exited(_) { kill_orphans() }

  // The folder's name differs for each state, and would make equal failures look different.
  output = (whole_lines(printed) + whole_lines(result.error))
    .replace("{real_place}/state", "$STATE")
    .replace("{real_place}/tmp", "$TMPDIR")
  Run { ending: ending_of(result), output }
}

// While the explorer is paused or busy, a command may be waiting for its output to be read. That
// isn't its fault, so however long such a gap is, it costs the command only one step.
fn wait_out(timeout: Duration) {
  for _ in 0..timeout_steps {
    if tasks.sleep(timeout / timeout_steps) is not :woke { return }
  }
}

// A command's descendants are watched by its parent, which it can kill. After this call, they then
// pass to the explorer. If it fails, `kill_orphans` says so when it matters.
pub fn adopt_orphans() { _ = Exec.adopt_orphans() }

// A command that's still watched has no process among these, so it comes to no harm.
fn kill_orphans() {
  tasks.uncanceled(forever, () => exec.stop_adopted(:kill, 0s)) catch e {
    Log.line("powercut: couldn't kill all that a command left running: {e}")
  }

  :ok(ended) = Exec.unreaped() else return
  for pid in ended {
    if Exec.take_adopted(pid) is :ok(child) {
      _ = tasks.uncanceled(forever, () => exec.wait_for_end(child))
    }
  }
}

fn whole_lines(bytes: [u8]) -> Text {
  text = bytes.utf8_lossy()
  if text.is_empty() or text.ends_with("\n") { text } else { "{text}\n" }
}

fn ending_of(result: exec.RunResult) -> Ending {
  match result.status {
    :exited(0) if not result.complete => :left_processes
    :exited(code) => :exited(code)
    :killed(signal) => :killed(signal)
    // If the cancel didn't come from `wait_out`, `test_state` drops the outcome.
    :canceled | :timed_out | :needs_terminal => :hung
    :failed(cause) => fail CannotRun { reason: "{cause}" }
    :not_runnable | :too_large => fail CannotRun { reason: "{result.status}" }
  }
}
