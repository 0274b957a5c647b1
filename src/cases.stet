// Names a cut in the log's own terms, so that the user can ask for it again.
//
// "12:3,5-7,9.2-4" is a cut after line 12 that loses line 3, lines 5 to 7, and parts 2 to 4 of
// line 9.
import ./history { ChangeId, Cut, History }
import ./log { Line }

pub data Case { moment: Line, losses: List<Loss> }

// Parts are counted from 1.
pub type Loss = lines(first: Line, last: Line) | parts(line: Line, first: Size, last: Size)

pub table Refusal | message: Str {
  malformed       | "a case looks like 12, or 12:3,5-7,9.2-4"
  not_in_log      | "the case doesn't fit this log, with these rules and this sector size"
  impossible      | "no power cut can leave that under these rules"
}

// Returns where the changes of lines `first` to `last` start and end.
pub fn changes_in(history: History, first: Line, last: Line) -> (ChangeId, ChangeId) {
  start = history.changes.partition_point(change => change.line < first)
  (start, history.changes.partition_point(change => change.line <= last))
}

pub fn case_of(history: History, cut: Cut) -> Case {
  var losses = List<Loss>()
  for lost in history.lost(cut).chunks_by(id => history.changes[id].line) {
    line = history.changes[lost[0]].line
    (start, end) = changes_in(history, line, line)
    if lost.size == end - start {
      add_loss(edit losses, history, :lines(line, line))
    } else {
      for id in lost {
        add_loss(edit losses, history, :parts(line, id - start + 1, id - start + 1))
      }
    }
  }

  Case { moment: cut.moment, losses }
}

// Joins the loss to the one before, if it's of the same kind and nothing was kept between them.
fn add_loss(edit losses: List<Loss>, history: History, loss: Loss) {
  previous = losses.last() else return losses.push(loss)
  if previous.changes(history).1 != loss.changes(history).0 { return losses.push(loss) }
  match (previous, loss) {
    (:lines(first, _), :lines(_, last)) => losses[losses.size - 1] = :lines(first, last)
    (:parts(line, first, _), :parts(same, _, last)) if same == line =>
      losses[losses.size - 1] = :parts(line, first, last)
    else => losses.push(loss)
  }
}

fn Loss.changes(self, history: History) -> (ChangeId, ChangeId) {
  match self {
    :lines(first, last) => changes_in(history, first, last)
    :parts(line, first, last) => {
      start = changes_in(history, line, line).0
      (start + first - 1, start + last)
    }
  }
}

fn Loss.fits(self, history: History, moment: Line) -> Bool {
  match self {
    :lines(first, last) => {
      (start, end) = changes_in(history, first, last)
      last <= moment and start < end
    }
    :parts(line, first, last) => {
      (start, end) = changes_in(history, line, line)
      line <= moment and 1 <= first <= last <= end - start
    }
  }
}

pub fn Case.cut(self, history: History) -> Cut {
  if @moment > history.last_line { fail Refusal.not_in_log }
  var kept = history.changes.map(change => change.line <= @moment)
  for loss in @losses {
    if not loss.fits(history, @moment) { fail Refusal.not_in_log }
    (start, end) = loss.changes(history)
    kept[start..end].fill(false)
  }

  if not history.allows(@moment, kept) { fail Refusal.impossible }
  history.cut(@moment, kept)
}

pub fn Case.text(self) -> Text {
  words = @losses.map(loss => match loss {
    :lines(first, last) => range_text(first, last)
    :parts(line, first, last) => "{line}.{range_text(first, last)}"
  })

  if words.is_empty() { "{@moment}" } else { "{@moment}:{words.join(",")}" }
}

pub fn range_text(first: Int, last: Int) -> Text {
  if first == last { "{first}" } else { "{first}-{last}" }
}

pub fn parse(text: Str) -> Case {
  (moment, rest) = text.cut(':')
  losses = if rest is some(list) { list.split(',').map(word => parse_loss(word)) } else { [] }
  Case { moment: parse_number(moment), losses }
}

fn parse_loss(word: Str) -> Loss {
  (head, parts) = word.cut('.')
  (from, to) = (parts else head).cut('-')
  (first, last) = (parse_number(from), parse_number(to else from))
  if parts is none { :lines(first, last) } else { :parts(parse_number(head), first, last) }
}

fn parse_number(text: Str) -> Size {
  digits = text.parse_digits(10) else fail Refusal.malformed
  Size.of(digits) else fail Refusal.malformed
}
