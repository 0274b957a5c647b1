// Makes a failure smaller, by putting back what it lost for as long as it fails in the same way.
import ./history { ChangeId, Cut, History }
import ./runner { Outcome }
import ./symptoms { symptom_of }
import ./tree { Tree }
import ./trials { Failure, Trials }

// How many guesses are tested together. It's fixed so that the result doesn't depend on --jobs.
const wave_size = 8

// `is_finished` means that no lost operation, or part of one, can be put back.
pub data Shrunk { failure: Failure, is_finished: Bool }

pub fn shrink<E>(
  history: History,
  take failure: Failure,
  edit tried: Trials,
  test: concurrent fn(Tree, Int) -> Outcome? fails E,
) -> Shrunk fails E {
  claim tried.remembers(old tried)

  loop {
    match improve(history, failure, edit tried, test) {
      :smaller(smaller) => failure = smaller
      :smallest => return Shrunk { failure, is_finished: true }
      :stopped => return Shrunk { failure, is_finished: false }
    }
  }
}

type Progress = smaller(Failure) | smallest | stopped

fn improve<E>(
  history: History,
  failure: Failure,
  edit tried: Trials,
  test: concurrent fn(Tree, Int) -> Outcome? fails E,
) -> Progress fails E {
  claim tried.remembers(old tried)

  if failure.cost.lost_changes > 0 and tried.stop() is not none { return :stopped }
  cut = failure.cut(history)
  lost = history.lost(cut)
  for wave in guesses(history, lost).chunks(wave_size) {
    invariant tried.remembers(old tried)

    cuts = wave.map(guess => guess.cut(history, cut, lost))
    for result in tried.test_all(history, cuts, test) {
      match result {
        :untested => return :stopped
        :failed(other) if other.cost < failure.cost and symptom_of(other) == symptom_of(failure) =>
          return :smaller(other)
        :failed(_) | :passed => {}
      }
    }
  }

  :smallest
}

// Each has positions in the list of lost changes.
type Guess = put_back(start: Size, end: Size) | cut_before(Size)

// The boldest come first: whole operations by halves down to single ones, and then the same for
// their parts.
fn guesses(history: History, lost: [ChangeId]) -> List<Guess> {
  if lost.is_empty() { return [] }
  var starts: List<Size> = [0]
  for operation in lost.chunks_by(id => history.changes[id].line) {
    starts.push(starts[starts.size - 1] + operation.size)
  }

  var all = Set<Guess>()
  for (start, end) in halvings(starts.size - 1) { all.add(:put_back(starts[start], starts[end])) }
  all.add(:cut_before(starts[starts.size - 2]))
  for (start, end) in halvings(lost.size) { all.add(:put_back(start, end)) }
  all.keys()
}

// Returns the whole of 0..count, then its halves, and so on down to single positions.
fn halvings(count: Size) -> List<(Size, Size)> {
  var ranges = List<(Size, Size)>(), width = count
  loop {
    for start in 0..count by width { ranges.push((start, min(start + width, count))) }
    if width == 1 { return ranges }
    width = width.ceil_div(2)
  }
}

fn Guess.cut(self, history: History, from: Cut, lost: [ChangeId]) -> Cut {
  match self {
    :cut_before(position) => history.cut(history.moment_before(lost[position]), from.kept)
    :put_back(start, end) => {
      var wanted = copy from.kept
      for id in lost[start..end] { wanted[id] = true }
      history.cut(from.moment, history.with_needs(wanted))
    }
  }
}
