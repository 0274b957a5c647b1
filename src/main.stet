// Tests a recovery command against the folder states that a power cut could leave.
import cli
import file_details
import io
import system
import ./cases
import ./folders { Unsupported }
import ./history { History }
import ./log { BadLine }
import ./rules { Rules, SectorSize, UnknownRule }
import ./translate

// Tests a recovery command against the folder states that a power cut could leave.
data Options {
  rules: Text = "posix",     // what the disk promises: presets and rules, with commas between
  sector: SectorSize = 512,  // writes tear at multiples of this many bytes
  command: Subcommand,
}

Options is cli.Cli {
  rules as "--rules LIST", sector as "--sector BYTES", command as "COMMAND"
}

type Subcommand =
  // build one state in a new folder
  | rebuild(start: cli.File, log: cli.File, case: Text, out: cli.File)
  | rules  // list the rules and presets

data BadUsage { message: Text }

fn load_history(start: Path, log_path: Path, chosen: Rules) -> History {
  entries = log.parse(io.read(log_path))
  translate.history_of(folders.read(start), entries, chosen)
}

fn keep_outside(start: Path, place: Path) {
  if io.is_within(place, start) {
    fail BadUsage { message: "{place.display()} is in the starting folder, which mustn't change" }
  }
}

fn rebuild(start: Path, log_path: Path, case: Str, out: Path, chosen: Rules) {
  keep_outside(start, out)
  history = load_history(start, log_path, chosen)
  state = history.state_after(cases.parse(case).cut(history))
  file_details.make_folder(out, 0o700, durable: false)
  folders.build(state, io.Folder.open_to_edit(out)) catch e {
    io.remove_tree(out, durable: false)  // Half a state would look like one that a cut had left.
    fail e
  }
}

fn run(options: Options) -> u8 {
  chosen = rules.parse(options.rules, options.sector)
  match options.command {
    :rebuild(start, log_file, case, out) =>
      rebuild(start.path(), log_file.path(), case, out.path(), chosen)
    :rules => io.write_stdout(rules.help())
  }

  0
}

fn main() -> u8 {
  options = cli.read<Options>("powercut") catch e { return cli.report(e) }
  run(options) catch failure {
    message = match failure {
      BadLine(e) => "line {e.line} of the log: {e.reason}"
      BadUsage(e) => e.message
      UnknownRule(e) => "\"{e.word}\" isn't a rule or a preset; `powercut rules` lists them"
      Unsupported(e) => "can't copy {e.path}: {e.reason}"
      cases.Refusal(e) => "{e.message}"
      io.Error(e) => e.unquoted()
    }

    io.report(2, "powercut: {system.unquoted_line(message)}")
  }
}
