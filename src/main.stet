// Tests a recovery command against the folder states that a power cut could leave.
import cli
import file_details
import io
import settings
import shlex
import sockets
import system
import unix { Process, SignalKind }
import ./cases
import ./explorer
import ./folders { Unsupported }
import ./log { BadLine }
import ./report
import ./rules { Rules, SectorSize, UnknownRule }
import ./runner { CannotRun, Commands, Limits }
import ./scratch
import ./translate
import ./trials { Budget, Jobs }

const exit_passed: u8 = 0
const exit_failures: u8 = 1
const exit_trouble: u8 = 2
const exit_incomplete: u8 = 3

const stop_signals: [SignalKind; 4] = [:int, :term, :hup, :quit]

// How long a signal leaves for killing the commands and removing the scratch folder, which may hold
// millions of files.
const cleanup_time = 10m

// Tests a recovery command against the folder states that a power cut could leave.
data Options {
  rules: Text = "posix",     // what the disk promises: presets and rules, with commas between
  sector: SectorSize = 512,  // writes tear at multiples of this many bytes
  command: Subcommand,
}

Options is cli.Cli {
  rules as "--rules LIST", sector as "--sector BYTES", command as "COMMAND"
}

type Subcommand =
  // test every state that a cut could leave
  | explore(start: cli.File, log: cli.File, Explore)
  // build one state in a new folder (a case of - is read from standard input)
  | rebuild(start: cli.File, log: cli.File, case: Text, out: cli.File)
  | rules  // list the rules and presets

data Explore {
  recover: Text,             // a shell line that recovers the state in its working folder
  check: Text,               // a shell line that checks it, and prints "has NAME" for each commit
  jobs: Jobs?,               // how many states to test at once (default: one for each CPU)
  max_cuts: Count = 20_000,  // stop searching after this many cuts
  max_time: Timeout?,        // stop searching after this long
  timeout: Timeout = 10s,    // kill a command after this long
  memory: Text = "2G",       // the memory that each process may allocate
  file_size: Text?,          // the largest file it may write (default: 1G over the state's largest)
  open_files: Count = 1024,  // how many files it may have open
  cpu: Count?,               // the seconds of CPU time that it may use
  processes: Count?,         // how many processes this user may have
}

Explore is cli.Cli {
  recover as "--recover LINE"
  check as "--check LINE"
  memory as "--memory SIZE"
  file_size as "--file-size SIZE"
}

type Count = Int where 1 <= it <= 1 << 48
type Timeout = Duration where it > 0s

data BadUsage { message: Text }

fn keep_outside(start: Path, place: Path) {
  if io.is_within(place, start) {
    fail BadUsage { message: "{place.display()} is in the starting folder, which mustn't change" }
  }
}

fn rebuild(start: Path, log_path: Path, case: Str, out: Path, chosen: Rules) {
  keep_outside(start, out)
  history = translate.history_of(folders.read(start), log.parse(io.read(log_path)), chosen)
  case_text = if case == "-" { io.read_stdin().trim().utf8_lossy() } else { case }
  state = history.state_after(cases.parse(case_text).cut(history))
  (_, signal) = sockets.until_signal(stop_signals, cleanup_time, () => {
    file_details.make_folder(out, 0o700, durable: false)
    folders.build(state, io.Folder.open_to_edit(out)) catch e {
      scratch.remove(out)  // Half a state would look like one that a cut had left.
      fail e
    }
  })

  if signal is some(received) { Signals.exit_with_signal(received) }
}

fn parse_size(option: Str, text: Str) -> Int {
  settings.SizeBase.binary.parse_size(text)
    else fail BadUsage { message: "{option} has to be a size, such as 512M" }
}

fn Explore.commands(self) -> Commands {
  limits = Limits {
    timeout: @timeout,
    memory_bytes: parse_size("--memory", @memory),
    open_files: @open_files,
    file_bytes: if @file_size is some(size) { parse_size("--file-size", size) } else { none },
    cpu_seconds: @cpu,
    processes: @processes,
  }

  Commands { recover: @recover, check: @check, limits }
}

fn Explore.budget(self) -> Budget {
  Budget {
    jobs: @jobs else Process.cpu_count(),
    max_cuts: @max_cuts,
    max_time: @max_time else forever,
  }
}

// Spells a path so that it can't be taken for an option.
fn operand(path: Path) -> Text {
  text = path.display()
  if text.starts_with("-") { "./{text}" } else { text }
}

fn rebuild_command(start: Path, log_path: Path, chosen: Rules) -> Text {
  program = if Process.program_name() is :ok(name) { name } else { "powercut" }
  inputs = shlex.join([operand(start), operand(log_path)])
  "{shlex.quote(program)} rebuild --rules {chosen.list()} --sector {chosen.sector_size} {inputs}"
}

fn explore(start: Path, log_path: Path, options: Explore, chosen: Rules) -> u8 {
  // The exit code and the printed report both come from what the search found.
  claim if succeeds {
    any explorer.explore returned found {
      result == exit_code(found) and any report.text(_, _, shown, _) returned text {
        identical(shown, found) and io.write_stdout(system.raw_name_bytes(text)) returned _
      }
    }
  }

  commands = options.commands()
  keep_outside(start, io.temp_folder())
  entries = log.parse(io.read(log_path))
  history = translate.history_of(folders.read(start), entries, chosen)

  runner.adopt_orphans()
  (found, signal) = sockets.until_signal(stop_signals, cleanup_time, () => {
    scratch.with_folder(top => {
      explorer.explore(history, entries, options.budget(), (state, number) => {
        runner.test_state(state, history.commits, commands, top, number)
      })
    })
  })

  text = report.text(history, entries, found, rebuild_command(start, log_path, chosen))
  io.write_stdout(system.raw_name_bytes(text))
  if signal is some(received) { Signals.exit_with_signal(received) }
  exit_code(found)
}

fn exit_code(found: explorer.Exploration) -> u8 {
  claim (result == 0) == (found.groups.is_empty() and found.coverage is :complete)
  claim (result == 1) == not found.groups.is_empty()

  if not found.groups.is_empty() { return exit_failures }
  if found.coverage is :complete { exit_passed } else { exit_incomplete }
}

fn run(options: Options) -> u8 {
  claim if succeeds and options.command is :explore(_, _, _) {
    any explore returned code { result == code }
  }

  chosen = rules.parse(options.rules, options.sector)
  match options.command {
    :explore(start, log_file, how) => return explore(start.path(), log_file.path(), how, chosen)
    :rebuild(start, log_file, case, out) =>
      rebuild(start.path(), log_file.path(), case, out.path(), chosen)
    :rules => io.write_stdout(rules.help())
  }

  exit_passed
}

fn main() -> u8 {
  // Nothing turns a search's exit code, or its trouble, into success.
  claim every explore returned code { result == code }
  claim result == 2 or explore never failed

  options = cli.read<Options>("powercut") catch e { return cli.report(e) }
  run(options) catch failure {
    message = match failure {
      BadLine(e) => "line {e.line} of the log: {e.reason}"
      BadUsage(e) => e.message
      CannotRun(e) => "can't start /bin/sh under these limits: {e.reason}"
      UnknownRule(e) => "\"{e.word}\" isn't a rule or a preset; `powercut rules` lists them"
      Unsupported(e) => "can't copy {e.path}: {e.reason}"
      cases.Refusal(e) => "{e.message}"
      io.Error(e) => e.unquoted()
    }

    io.report(exit_trouble, "powercut: {system.unquoted_line(message)}")
  }
}
