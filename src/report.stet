// Puts what an exploration found into words.
import printf
import unix
import ./cases { range_text }
import ./explorer { Coverage, Exploration }
import ./groups { Group, Smallness }
import ./history { Cut, History }
import ./log { Entry, Line }
import ./search { Gap }
import ./trials { Stop }
import ./verdict { Ending, Fault }

// A long list ends with a count of the rest.
const max_listed = 20
const max_output_lines = 6

const max_argument_bytes = (128 << 10) - 1  // The most that Linux passes to a program in one.

// `rebuild_command` lacks only a case and a folder.
pub fn text(history: History, entries: [Entry], found: Exploration, rebuild_command: Str) -> Text {
  claim every group in found.groups { result.contains(fault_text(group.example.fault)) }
  claim result.ends_with(coverage_text(history, found.coverage))

  var out = ""
  for i, group in found.groups {
    invariant every done in found.groups[..i] { out.contains(fault_text(done.example.fault)) }

    out.add("Failure {i + 1}: {fault_text(group.example.fault)}")
    out.add(" ({group.states.with_noun("state", "states")} like this)\n")
    out.add(group_text(history, entries, group))
    out.add(
      "  Rebuild: {with_case(rebuild_command, group.example.case.text())} failure-{i + 1}\n\n"
    )
  }

  failed = found.failed
  ungrouped = failed - found.groups.sum(group => group.states)
  if ungrouped > 0 {
    out.add(
      "Interrupted before grouping {ungrouped.with_noun("more failed state", "more failed states")}.\n"
    )
  }

  out.add("Tested {found.states.with_noun("distinct state", "distinct states")}")
  out.add(" from {found.cuts.with_noun("cut", "cuts")}: ")
  out.add(if failed == 0 { "none failed.\n" } else { "{failed.with_commas()} failed.\n" })
  out + coverage_text(history, found.coverage)
}

// The shell's own echo can take a case of any size.
fn with_case(command: Str, case: Str) -> Text {
  if case.size <= max_argument_bytes { "{command} {case}" } else { "echo {case} | {command} -" }
}

fn fault_text(fault: Fault) -> Text {
  match fault {
    :lost(commit) =>
      "commit {commit.name} is lost, though it was acknowledged at line {commit.line}"
    :broke(stage, ending) => "the {stage.name} {ending_text(ending)}"
  }
}

fn ending_text(ending: Ending) -> Text {
  match ending {
    :exited(code) => "exited with {code}"
    :killed(number) => {
      signal = unix.SignalKind.of_number(number) else return "was killed by signal {number}"
      "was killed by SIG{signal.name.upper_ascii()}"
    }
    :hung => "hung, and was killed"
    :left_processes => "left processes running, which were killed"
    :removed_folder => "removed its folder"
    :locked_folder => "locked its folder, so the check couldn't start"
  }
}

table smallness_text(smallness: Smallness) -> Str {
  :fewest      => "the fewest possible"
  :irreducible => "shrunk until none can be put back"
  :unfinished  => "not fully shrunk"
}

fn group_text(history: History, entries: [Entry], group: Group) -> Text {
  cut = group.example.cut(history)
  var out = if cut.moment == 0 {
    "  Power is cut before the first operation\n"
  } else {
    "  Power is cut after {line_text(entries, cut.moment)}\n"
  }

  lines = history.lost_lines(cut)
  if lines.is_empty() {
    out.add("  No operation is lost\n")
  } else {
    count = lines.size.with_noun("lost operation", "lost operations")
    out.add("  {count}, {smallness_text(group.smallness)}:\n")
  }

  for line in lines.first_items(max_listed) {
    out.add("    {line_text(entries, line)}{lost_parts_text(history, cut, line)}\n")
  }

  if lines.size > max_listed { out.add("    and {lines.size - max_listed} more\n") }
  for line in group.example.output.lines().last_items(max_output_lines) {
    out.add("  | {printf.replace_control_chars(line)}\n")
  }

  out
}

fn line_text(entries: [Entry], line: Line) -> Text {
  "line {line}: {log.operation_at(entries, line).kind()}"
}

// Returns nothing if the whole operation is lost.
fn lost_parts_text(history: History, cut: Cut, line: Line) -> Text {
  (start, end) = cases.changes_in(history, line, line)
  if not cut.kept[start..end].has(true) { return "" }

  var parts = Set<Text>(), spans = List<(Int, Int)>()
  for id in start..end {
    if cut.kept[id] { continue }
    for lost_edit in history.changes[id].edits {
      match lost_edit {
        :write(_, offset, bytes) => add_span(edit spans, offset, offset + bytes.size - 1)
        :resize(_, _) => parts.add("the new size")
        :bind(_, _) => parts.add("the new name")
        :unbind(_) => parts.add("the old name's removal")
      }
    }
  }

  bytes: List<Text> = if spans.is_empty() { [] } else { ["bytes {spans_text(spans)}"] }
  " (only {(bytes + parts.keys()).join(" and ")})"
}

// A span is its first and last number. This joins one to the one before, if they touch.
fn add_span(edit spans: List<(Int, Int)>, first: Int, last: Int) {
  if edit spans.last() is some(previous) and previous.1 + 1 == first {
    previous.1 = last
  } else {
    spans.push((first, last))
  }
}

fn spans_text(spans: [(Int, Int)]) -> Text {
  listed = spans.first_items(max_listed).map(((first, last)) => range_text(first, last)).join(", ")
  if spans.size <= max_listed { return listed }
  rest = spans[max_listed..]
  "{listed} and {rest.size.with_noun("more range", "more ranges")} in {range_text(rest[0].0, rest[rest.size - 1].1)}"
}

table stop_text(stop: Stop) -> Str {
  :out_of_cuts => "reached --max-cuts"
  :out_of_time => "reached --max-time"
  :interrupted => "was interrupted"
}

fn coverage_text(history: History, coverage: Coverage) -> Text {
  claim result.starts_with(if coverage is :complete { "Complete" } else { "INCOMPLETE" })

  :partial(stop, gaps) = coverage else return "Complete: every possible state was tested.\n"
  var out = "INCOMPLETE: the search {stop_text(stop)}. Unexplored, by the line of a cut's newest surviving change:\n"
  for skips in Set.of(gaps.map(gap => gap.skips)).keys().sorted() {
    spans = line_spans(history, gaps.filter(gap => gap.skips == skips))
    noun = if spans is [(first, last)] and first == last { "line" } else { "lines" }
    out.add("  {noun} {spans_text(spans)}: {unexplored_text(skips)}\n")
  }

  out
}

fn unexplored_text(skips: Size) -> Text {
  match skips {
    0 => "cuts of any kind, even those that skip no earlier change"
    1 => "cuts that skip earlier changes (those that skip none were all tested)"
    else => "cuts that skip {skips} or more earlier changes (those that skip fewer were all tested)"
  }
}

// Lines that change nothing, such as flushes, don't split a span.
fn line_spans(history: History, gaps: [Gap]) -> List<(Int, Int)> {
  var spans = List<(Int, Int)>()
  for gap in gaps {
    if edit spans.last() is some(previous) and is_next_change(history, previous.1, gap.line) {
      previous.1 = gap.line
    } else {
      spans.push((gap.line, gap.line))
    }
  }

  spans
}

fn is_next_change(history: History, line: Line, next: Line) -> Bool {
  history.changes.get(cases.changes_in(history, line, line).1)?.line == next
}
