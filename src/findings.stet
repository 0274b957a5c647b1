// Reads what the check command prints about the commits that it finds:
//
//     has NAME        that commit survived
//     through NAME    so did that one, and every one before it in the log
//
// Any other line means nothing. The output may be endless, so it's read as it comes.
import ./history { Commit }

// Room on a line for the first word, and for spaces.
const max_padding = 64

pub type Findings {
  positions: Map<Text, Size>,
  max_line_bytes: Size,
  named: Set<Size> = Set(),
  through: Size = 0,    // The commits before this position were all found.
  line: List<u8> = [],  // It stops growing once it's too long to mean anything.
}

pub fn Findings.new(commits: [Commit]) -> Findings {
  var positions = Map<Text, Size>()
  for position, commit in commits { positions[commit.name] = position }
  longest = commits.map(commit => commit.name.size).max() else 0
  Findings { positions, max_line_bytes: longest + max_padding }
}

pub fn Findings.add(edit self, output: [u8]) {
  for byte in output {
    if byte == '\n' { @end_line() } else if @line.size <= @max_line_bytes { @line.push(byte) }
  }
}

fn Findings.end_line(edit self) {
  line = replace(edit @line, [])
  if line.size > @max_line_bytes { return }
  [verb, name] = line.words().list() else return
  position = @positions.get(name.utf8_lossy()) else return
  if verb == "has".bytes { @named.add(position) }
  if verb == "through".bytes { @through = max(@through, position + 1) }
}

// Returns, for each commit, whether it was found.
pub fn Findings.finish(take self) -> List<Bool> {
  @end_line()
  List.filled_by(@positions.size, position => position < @through or @named.has(position))
}
