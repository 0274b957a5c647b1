// Names a cut in the log's own terms, so that the user can ask for it again.
//
// "12:3,5-7,9.2-4" is a cut after line 12 that loses line 3, lines 5 to 7, and parts 2 to 4 of
// line 9.
import ./history { ChangeId, Cut, History, lines_rise }
import ./log { Line }

part cases_proof

pub data Case { moment: Line, losses: List<Loss> }

// Parts are counted from 1.
pub type Loss = lines(first: Line, last: Line) | parts(line: Line, first: Size, last: Size)

pub table Refusal | message: Str {
  malformed       | "a case looks like 12, or 12:3,5-7,9.2-4"
  not_in_log      | "the case doesn't fit this log, with these rules and this sector size"
  impossible      | "no power cut can leave that under these rules"
}

// A cut's case, printed and read back, gives the same cut.
pub proof fn case_gives_its_cut(history: History, cut: Cut) {
  require history.allows(cut.moment, cut.kept) and cut.moment <= history.last_line
  claim if case_of(history, cut) returns case {
    if case.text() returns text { parse(text).cut(history) == cut }
  }
}

// Returns where the changes of lines `first` to `last` start and end.
pub fn changes_in(history: History, first: Line, last: Line) -> (ChangeId, ChangeId) {
  claim result.0 == start_of(history, first) and result.1 == start_of(history, last + 1)

  start = history.changes.partition_point(change => change.line < first)
  (start, history.changes.partition_point(change => change.line <= last))
}

pub fn case_of(history: History, cut: Cut) -> Case {
  claim result.moment == cut.moment
  claim if history.allows(cut.moment, cut.kept) { result.describes(history, cut.kept) }

  var losses = List<Loss>(), id: ChangeId = 0
  while id < history.changes.size and history.changes[id].line <= cut.moment {
    invariant every loss in losses { loss.is_before(history, cut.moment) }
    invariant every other in 0..history.changes.size {
      is_lost(losses, history, other) == (other < id and cut.kept.get(other) == false)
    }

    if cut.kept[id] {
      id += 1
      continue
    }

    line = history.changes[id].line
    (start, end) = changes_in(history, line, line)
    if id == start and not cut.kept[start..end].has(true) {
      add_loss(edit losses, history, :lines(line, line))
      id = end
    } else {
      add_loss(edit losses, history, :parts(line, id - start + 1, id - start + 1))
      id += 1
    }
  }

  Case { moment: cut.moment, losses }
}

// Joins the loss to the one before, if it's of the same kind and nothing was kept between them.
fn add_loss(edit losses: List<Loss>, history: History, loss: Loss) {
  claim every moment: Line {
    if loss.is_before(history, moment)
        and (every earlier in old losses { earlier.is_before(history, moment) }) {
      (every each_loss in losses { each_loss.is_before(history, moment) })
        and every id in 0..history.changes.size {
          is_lost(losses, history, id)
            == (is_lost(old losses, history, id) or loss.start(history) <= id < loss.end(history))
        }
    }
  }

  previous = losses.last() else return losses.push(loss)
  if previous.changes(history).1 != loss.changes(history).0 { return losses.push(loss) }
  match (previous, loss) {
    (:lines(first, _), :lines(_, last)) => losses[losses.size - 1] = :lines(first, last)
    (:parts(line, first, _), :parts(same, _, last)) if same == line =>
      losses[losses.size - 1] = :parts(line, first, last)
    else => losses.push(loss)
  }
}

fn Loss.changes(self, history: History) -> (ChangeId, ChangeId) {
  claim result.0 == @start(history) and result.1 == @end(history)

  match self {
    :lines(first, last) => changes_in(history, first, last)
    :parts(line, first, last) => {
      start = changes_in(history, line, line).0
      (start + first - 1, start + last)
    }
  }
}

fn Loss.fits(self, history: History, moment: Line) -> Bool {
  claim result == @is_before(history, moment)

  match self {
    :lines(first, last) => {
      (start, end) = changes_in(history, first, last)
      last <= moment and start < end
    }
    :parts(line, first, last) => {
      (start, end) = changes_in(history, line, line)
      line <= moment and 1 <= first <= last <= end - start
    }
  }
}

pub fn Case.cut(self, history: History) -> Cut {
  // It's just the cut that the case describes, and is only refused if there's no such cut.
  claim if succeeds {
    result.moment == @moment and @describes(history, result.kept)
  }

  claim every described: List<Bool> {
    if @moment <= history.last_line
        and @describes(history, described)
        and history.allows(@moment, described) {
      succeeds and result.kept == described
    }
  }

  if @moment > history.last_line { fail Refusal.not_in_log }
  var kept = history.changes.map(change => change.line <= @moment)
  for i, loss in @losses {
    invariant Case { moment: @moment, losses: @losses[..i] }.describes(history, kept)

    if not loss.fits(history, @moment) { fail Refusal.not_in_log }
    (start, end) = loss.changes(history)
    kept[start..end].fill(false)
  }

  if not history.allows(@moment, kept) { fail Refusal.impossible }
  history.cut(@moment, kept)
}

pub fn Case.text(self) -> Text {
  claim result == @spelling()

  words = @losses.map(loss => loss.text())
  if words.is_empty() { "{@moment}" } else { "{@moment}:{words.join(",")}" }
}

fn Loss.text(self) -> Text {
  claim result == @spelling()

  match self {
    :lines(first, last) => range_text(first, last)
    :parts(line, first, last) => "{line}.{range_text(first, last)}"
  }
}

pub fn range_text(first: Int, last: Int) -> Text {
  if first == last { "{first}" } else { "{first}-{last}" }
}

pub fn parse(text: Str) -> Case {
  claim every case: Case {
    if text == case.spelling() { succeeds and result == case }
  } by {
    case_splits(case)
  }

  (moment, rest) = text.cut(':')
  losses = if rest is some(list) { list.split(',').map(word => parse_loss(word)) } else { [] }
  Case { moment: parse_number(moment), losses }
}

fn parse_loss(word: Str) -> Loss {
  claim every loss: Loss {
    if word == loss.spelling() { succeeds and result == loss }
  } by {
    loss_splits(loss)
    match loss {
      :lines(first, last) | :parts(_, first, last) => range_splits(first, last)
    }
  }

  (head, parts) = word.cut('.')
  (from, to) = (parts else head).cut('-')
  (first, last) = (parse_number(from), parse_number(to else from))
  if parts is none { :lines(first, last) } else { :parts(parse_number(head), first, last) }
}

fn parse_number(text: Str) -> Size {
  claim every number: Size {
    if text == decimal(number) { succeeds and result == number }
  }

  digits = text.parse_digits(10) else fail Refusal.malformed
  Size.of(digits) else fail Refusal.malformed
}
