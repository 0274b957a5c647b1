// Lists every possible cut once, in an order that's useful if it's stopped early.
//
// Cuts are sorted into branches by the newest change that they keep, and each comes at the moment
// of that change. It stands for the later moments that leave the same state too. Within a branch, a
// cut is told by its skips: the earlier changes that it lacks, though it has all that they need.
//
// Each branch first gives its two extremes, with the most and the least kept. Then the branches
// take turns, and each goes from one skip to two, and so on.
import ./history { ChangeId, Cut, History }
import ./log { Line }

pub type Search {
  waiting: Deque<Branch>,
  given_back: Map<Line, Size> = Map(),  // The fewest skips among each line's untested cuts.
}

// Some cuts whose newest change is on this line weren't tried. All of those have at least `skips`.
pub data Gap { line: Line, skips: Size }

type Branch {
  end: Size,  // The newest change that's kept is the one before this.
  stage: Stage = :most,
  // The skips of the cuts that are yet to be given one more, in rising order.
  parents: Deque<List<ChangeId>> = Deque(),
  cursor: ChangeId = 0,  // The first parent has been given every skip before this one.
}

type Stage = most | least | between

pub fn Search.new(history: History) -> Search {
  ends = List.filled_by(history.changes.size + 1, end => end)
  var waiting = Deque<Branch>()
  for end in ends.sorted_by(end => scattered(end)) { waiting.push_back(Branch { end }) }
  Search { waiting }
}

// Steps of the golden ratio spread a short search over the whole log. Unlike halving, they don't
// land on the same step of a store's routine every time.
fn scattered(position: Size) -> u64 { u64(position) *% 0x9e37_79b9_7f4a_7c15 }

// Returns none once every cut has been given.
pub fn Search.next(edit self, history: History) -> Cut? {
  loop {
    var branch = try @waiting.pop_front()
    cut = branch.next(history) else continue
    if branch.stage is :least { @waiting.push_front(branch) } else { @waiting.push_back(branch) }
    return cut
  }
}

// Notes that a cut from `next` wasn't tested after all.
pub fn Search.give_back(edit self, history: History, cut: Cut) {
  keep_fewest(edit @given_back, cut.moment, skip_count(history, cut))
}

// Returns what's left, in order of line. It's empty only if nothing is.
pub fn Search.gaps(self, history: History) -> List<Gap> {
  var fewest = copy @given_back
  for branch in @waiting {
    if branch.fewest_skips_left(history) is some(skips) {
      keep_fewest(edit fewest, branch.moment(history), skips)
    }
  }

  fewest.map((line, skips) => Gap { line, skips }).sorted_by(gap => gap.line)
}

fn keep_fewest(edit fewest: Map<Line, Size>, line: Line, skips: Size) {
  fewest[line] = min(fewest.get(line) else skips, skips)
}

fn skip_count(history: History, cut: Cut) -> Size {
  newest = cut.kept.find_last_where(is_kept => is_kept) else return 0
  history.lost(cut)
    .count(id => id < newest and history.changes[id].needs.all(need => cut.kept[need]))
}

fn Branch.fewest_skips_left(self, history: History) -> Size? {
  if @stage is :most { return 0 }

  // Only the cut that keeps the least comes out of order, so the answer is among the next two.
  var rest = copy self
  upcoming = [rest.next(history), rest.next(history)]
  upcoming.filter_map(cut => skip_count(history, try cut)).min()
}

fn Branch.moment(self, history: History) -> Line {
  if @end == 0 { 0 } else { history.changes[@end - 1].line }
}

fn Branch.skipping(self, history: History, skips: [ChangeId]) -> Cut {
  var wanted = List.filled_by(history.changes.size, id => id < @end)
  for id in skips { wanted[id] = false }
  history.cut(@moment(history), wanted)
}

fn Branch.least(self, history: History) -> Cut {
  newest = List.filled_by(history.changes.size, id => id + 1 == @end)
  history.cut(@moment(history), history.with_needs(newest))
}

fn Branch.next(edit self, history: History) -> Cut? {
  match @stage {
    :most => {
      @stage = :least
      @skipping(history, [])
    }
    :least => {
      @stage = :between
      least = @least(history)
      if least == @skipping(history, []) { return none }
      @parents.push_back([])
      least
    }
    :between => @next_between(history)
  }
}

fn Branch.next_between(edit self, history: History) -> Cut? {
  least = @least(history)
  loop {
    parent = copy (try @parents.first())
    if @next_skip(@skipping(history, parent), least) is some(skip) {
      @cursor = skip + 1
      skips = parent + [skip]
      cut = @skipping(history, skips)
      if cut == least { continue }
      @parents.push_back(skips)
      return cut
    }

    _ = @parents.pop_front()
    @cursor = (try (try @parents.first()).last()) + 1
  }
}

// Returns the next change that `parent` keeps and could do without.
fn Branch.next_skip(self, parent: Cut, least: Cut) -> ChangeId? {
  for id in @cursor..@end {
    if parent.kept[id] and not least.kept[id] { return id }
  }

  none
}
