// What a case means and how it's spelled, for the proof that it reads back as its cut.
part of cases

// Where the changes of this line, or else of a later one, start.
spec fn start_of(history: History, line: Int) -> Int {
  claim 0 <= result <= history.changes.size
  claim every id, change in history.changes { (id < result) == (change.line < line) } by {
    lines_rise(history)
  }

  history.changes.find_where(change => change.line >= line) else history.changes.size
}

spec fn Loss.start(self, history: History) -> Int {
  match self {
    :lines(first, _) => start_of(history, first)
    :parts(line, first, _) => start_of(history, line) + first - 1
  }
}

spec fn Loss.end(self, history: History) -> Int {
  match self {
    :lines(_, last) => start_of(history, last + 1)
    :parts(line, _, last) => start_of(history, line) + last
  }
}

// Whether the loss is of some changes that were made by then.
spec fn Loss.is_before(self, history: History, moment: Line) -> Bool {
  @start(history) < @end(history) and match self {
    :lines(_, last) => last <= moment
    :parts(line, first, _) =>
      line <= moment and 1 <= first and @end(history) <= start_of(history, line + 1)
  }
}

spec fn is_lost(losses: [Loss], history: History, id: Int) -> Bool {
  any loss in losses { loss.start(history) <= id < loss.end(history) }
}

// Whether the case's losses are just what a cut with these changes has lost.
pub spec fn Case.describes(self, history: History, kept: [Bool]) -> Bool {
  kept.size == history.changes.size
    and (every loss in @losses { loss.is_before(history, @moment) })
    and every id, change in history.changes {
      kept[id] == (change.line <= @moment and not is_lost(@losses, history, id))
    }
}

spec fn range_spelling(first: Int, last: Int) -> [u8] {
  if first == last { decimal(first) } else { decimal(first) + "-" + decimal(last) }
}

spec fn Loss.spelling(self) -> [u8] {
  match self {
    :lines(first, last) => range_spelling(first, last)
    :parts(line, first, last) => decimal(line) + "." + range_spelling(first, last)
  }
}

spec fn list_spelling(losses: [Loss]) -> [u8] { losses.map(loss => loss.spelling()).join(",") }

spec fn Case.spelling(self) -> [u8] {
  if @losses.is_empty() {
    decimal(@moment)
  } else {
    decimal(@moment) + ":" + list_spelling(@losses)
  }
}

proof fn range_splits(first: Size, last: Size) {
  claim not range_spelling(first, last).has('.') and not range_spelling(first, last).has(',')
  claim range_spelling(first, last).cut('-').0 == decimal(first)
  claim (range_spelling(first, last).cut('-').1 else decimal(first)) == decimal(last)
}

proof fn loss_splits(loss: Loss) {
  claim not loss.spelling().has(',')
  claim match loss {
    :lines(first, last) => loss.spelling().cut('.').0 == range_spelling(first, last)
      and loss.spelling().cut('.').1 is none
    :parts(line, first, last) => loss.spelling().cut('.').0 == decimal(line)
      and loss.spelling().cut('.').1 == range_spelling(first, last)
  }

  if loss is :lines(first, last) { range_splits(first, last) }
}

proof fn case_splits(case: Case) {
  claim case.spelling().cut(':').0 == decimal(case.moment)
  claim if case.losses.is_empty() {
    case.spelling().cut(':').1 is none
  } else {
    case.spelling().cut(':').1 is some(list)
      and list.parts(',') == case.losses.map(loss => loss.spelling())
  }
}
