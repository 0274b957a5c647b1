// What a log did to the disk, and which parts of that a power cut can undo.
import ./log { Line }
import ./tree { Edit, NodeId, Tree }

// A position in `History.changes`.
pub type ChangeId = Size

// This comes after every line of every log.
pub const not_durable: Line = 1 << 55

// A part of an operation that reaches the disk whole or not at all.
pub data Change {
  line: Line,
  edits: List<Edit>,
  needs: List<ChangeId>,             // It can't be on the disk without these.
  durable_from: Line = not_durable,  // From this moment on, it's sure to be on the disk.
}

// A commit that the store reported to its user.
pub data Commit { line: Line, name: Text }

// An `fsync` of a file or a folder. With no node, it's a `sync`.
pub data Flush { line: Line, node: NodeId? }

// Whether the flush comes after the change, and is meant for a file or a folder that it edits.
pub spec fn Flush.covers(self, change: Change) -> Bool {
  change.line < @line
    and any each_edit in change.edits { @node is none or @node == each_edit.node() }
}

// Whether all that each flush covers is durable from the flush's line.
pub spec fn honors(changes: [Change], flushes: [Flush]) -> Bool {
  every flush in flushes {
    every change in changes {
      if flush.covers(change) { change.durable_from <= flush.line }
    }
  }
}

// `start` already has a node, empty and with no name, for each file and folder that the log makes.
pub data History {
  start: Tree,
  changes: List<Change>,
  commits: List<Commit>,
  last_line: Line,
  flushes: ProofOnly<List<Flush>> = proof_only([]),
} where is_consistent(changes) and is_in_order(changes, last_line)

// A change needs only earlier ones, which are durable by the time that it is.
fn is_consistent(changes: [Change]) -> Bool {
  every id, change in changes {
    change.line < change.durable_from
      and change.needs.all(need => need < id and changes[need].durable_from <= change.durable_from)
  }
}

fn is_in_order(changes: [Change], last_line: Line) -> Bool {
  every id, change in changes {
    change.line <= last_line and (id == 0 or changes[id - 1].line <= change.line)
  }
}

pub proof fn lines_rise(history: History) {
  claim every later, change in history.changes {
    every id in 0..later { history.changes[id].line <= change.line }
  }
}

// A power cut: when it came, and for each change, whether it had reached the disk.
pub type Cut { pub readonly moment: Line, pub readonly kept: List<Bool> }

// Whether a power cut at `moment` could leave just the changes that are marked in `kept`.
pub fn History.allows(self, moment: Line, kept: [Bool]) -> Bool {
  kept.size == @changes.size and every id, change in @changes {
    if kept[id] {
      change.line <= moment and change.needs.all(need => kept[need])
    } else {
      moment < change.durable_from
    }
  }
}

// Returns the cut that keeps what's durable, and as much of `wanted` as it can. There's no other
// way to make a Cut.
pub fn History.cut(self, moment: Line, wanted: [Bool]) -> Cut {
  require wanted.size == @changes.size
  claim result.moment == moment and @allows(moment, result.kept)

  // No possible cut is out of reach.
  claim if @allows(moment, wanted) { result.kept == wanted }

  // A change is kept just if it's durable, or is wanted and could be there.
  claim every id, change in @changes {
    result.kept[id]
      == (change.durable_from <= moment
        or (wanted[id] and change.line <= moment and change.needs.all(need => result.kept[need])))
  }

  // What was flushed is there, and nothing is there from after the cut.
  claim every id, change in @changes {
    if change.durable_from <= moment { result.kept[id] }
  }

  claim every id, change in @changes {
    if change.line > moment { not result.kept[id] }
  }

  var kept = List<Bool>()
  for id, change in @changes {
    could_be_there = change.line <= moment and change.needs.all(need => kept[need])
    kept.push(change.durable_from <= moment or (wanted[id] and could_be_there))
  }

  Cut { moment, kept }
}

// What was flushed is in every possible cut from then on.
pub proof fn flushed_changes_survive(history: History, moment: Line, kept: [Bool]) {
  require honors(history.changes, history.flushes), history.allows(moment, kept)
  claim every flush in history.flushes {
    every id, change in history.changes {
      if flush.line <= moment and flush.covers(change) { kept[id] }
    }
  }
}

pub spec fn History.has_needs(self, kept: [Bool]) -> Bool {
  kept.size == @changes.size
    and every id, change in @changes { not kept[id] or change.needs.all(need => kept[need]) }
}

pub spec fn is_within(some_kept: [Bool], kept: [Bool]) -> Bool {
  some_kept.size == kept.size and every id, is_kept in some_kept { not is_kept or kept[id] }
}

// Adds all that the wanted changes need.
pub fn History.with_needs(self, take wanted: List<Bool>) -> List<Bool> {
  // It adds nothing that a possible cut with those changes could lack.
  claim every kept: List<Bool> {
    if @has_needs(kept) and is_within(old wanted, kept) { is_within(result, kept) }
  }

  for id, change in reverse @changes {
    invariant every kept: List<Bool> {
      if @has_needs(kept) and is_within(old wanted, kept) { is_within(wanted, kept) }
    }

    if not wanted[id] { continue }
    for need in change.needs { wanted[need] = true }
  }

  wanted
}

// Returns the last moment at which a power cut could still leave what this one did.
pub fn History.last_moment(self, cut: Cut) -> Line {
  require @allows(cut.moment, cut.kept) and cut.moment <= @last_line
  claim cut.moment <= result <= @last_line and @allows(result, cut.kept)
  claim result == @last_line or not @allows(result + 1, cut.kept)

  var last = @last_line
  for id, change in @changes {
    invariant every seen in 0..id { cut.kept[seen] or last < @changes[seen].durable_from }

    if not cut.kept[id] and change.durable_from <= last { last = change.durable_from - 1 }
  }

  last
}

// Returns the last line before this change's that changes anything, or 0.
pub fn History.moment_before(self, id: ChangeId) -> Line {
  @changes[..id].last_where(earlier => earlier.line < @changes[id].line)?.line else 0
}

// Returns the changes that were made before the cut, but didn't reach the disk.
pub fn History.lost(self, cut: Cut) -> List<ChangeId> {
  var lost = List<ChangeId>()
  for id, change in @changes {
    if change.line <= cut.moment and not cut.kept[id] { lost.push(id) }
  }

  lost
}

// Returns the lines that were lost, in whole or in part.
pub fn History.lost_lines(self, cut: Cut) -> List<Line> {
  var lines = @lost(cut).map(id => @changes[id].line)
  lines.dedup()
  lines
}

// The edits of those among the first `count` changes that are kept, in order.
spec fn History.kept_edits(self, kept: [Bool], count: Int) -> [Edit] {
  if count <= 0 or count > @changes.size { return [] }
  @kept_edits(kept, count - 1)
    + if kept.get(count - 1) == true { @changes[count - 1].edits } else { [] }
}

pub fn History.state_after(self, cut: Cut) -> Tree {
  require @allows(cut.moment, cut.kept)

  // The state has the edits that the cut keeps, and no others.
  claim result.shows(@start, @kept_edits(cut.kept, @changes.size))

  var state = copy @start
  for id, change in @changes {
    invariant state.shows(@start, @kept_edits(cut.kept, id))

    if not cut.kept[id] { continue }
    for i, each_edit in change.edits {
      invariant state.shows(@start, @kept_edits(cut.kept, id) + change.edits[..i])

      state.apply(each_edit)
    }
  }

  state
}
