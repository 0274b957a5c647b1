// Works out what a log's operations mean under the chosen rules: the changes that each is made of,
// what each change needs, and when it becomes durable.
import ./contents { Contents }
import ./history { Change, ChangeId, Commit, Flush, History, honors }
import ./log { BadLine, Entry, Line, Mistake, Offset, Operation, path_text }
import ./rules { Rules }
import ./tree { Edit, Node, NodeId, Slot, Tree }

part translate_data, translate_names

// The changes in one queue reach the disk in the order that they were made.
type Queue =
  | sector(NodeId, Int)
  | size(NodeId)
  | name(Slot)
  | all_names
  | folder_renames
  | everything

type Translator {
  rules: Rules,
  start: Tree,
  live: Tree,  // The folder as the running store saw it.
  line: Line = 0,
  changes: List<Change> = [],
  commits: Map<Text, Line> = Map(),
  newest: Map<Queue, ChangeId> = Map(),
  unflushed: Map<NodeId, List<ChangeId>> = Map(),  // What a flush of each node would make durable.
  shrinks: Map<NodeId, Resizes> = Map(),
  growths: Map<NodeId, Resizes> = Map(),
  removals: Map<NodeId, List<ChangeId>> = Map(),   // The changes that took a name from each node.
  renames: Map<(NodeId, Slot), ChangeId> = Map(),  // The last to give each node each name.
  flushes: ProofOnly<List<Flush>> = proof_only([]),
}
  claim honors(@changes, @flushes) and every flush in @flushes { flush.line <= @line }

  // No change escapes the next flush of a node that it edits.
  claim every id, change in @changes {
    change.durable_from <= @line or every each_edit in change.edits {
      @unflushed.get(each_edit.node()) is some(ids) and ids.has(id)
    }
  }

// Whether the line's flush or commit, if it has one, is among these.
spec fn is_noted(entry: Entry, flushes: [Flush], commits: Map<Text, Line>) -> Bool {
  match entry.operation {
    :sync => flushes.has(Flush { line: entry.line, node: none })
    :fsync(_) => any flush in flushes { flush.line == entry.line and flush.node is not none }
    :commit(name) => commits.get(name) == entry.line
    else => true
  }
}

// Fails with a BadLine if an operation couldn't have succeeded.
pub fn history_of(start: Tree, entries: [Entry], rules: Rules) -> History {
  proved require log.is_in_order(entries)

  // What a flush covers is durable from its line, and no flush or commit is left out.
  claim if succeeds { honors(result.changes, result.flushes) }
  claim if succeeds {
    every entry in entries {
      match entry.operation {
        :sync => result.flushes.has(Flush { line: entry.line, node: none })
        :fsync(_) => any flush in result.flushes {
          flush.line == entry.line and flush.node is not none
        }
        :commit(name) =>
          result.commits.has(Commit { line: entry.line, name }) and entry.line <= result.last_line
        else => true
      }
    }
  }

  var translator = Translator { rules, start, live: start }
  for i, entry in entries {
    invariant translator.line == if i == 0 { 0 } else { entries[i - 1].line }
    invariant every done in entries[..i] {
      done.line <= translator.line and is_noted(done, translator.flushes, translator.commits)
    }

    translator.line = entry.line
    translator.perform(entry.operation) catch e {
      fail BadLine { line: entry.line, reason: e.reason }
    }
  }

  translator.finish()
}

fn Translator.perform(edit self, operation: Operation) {
  claim @line == old @line and (old @flushes).is_prefix_of(@flushes)
  claim every name, line in old @commits { @commits.get(name) == line }
  claim if succeeds {
    is_noted(Entry { line: @line, operation }, @flushes, @commits)
  }

  // An fsync is for what its path leads to just then.
  claim if succeeds and operation is :fsync(path) {
    @flushes == old @flushes + [Flush { line: @line, node: (old @live).node_at(path) }]
  }

  match operation {
    :create(path) => @create(path, Node { mode: file_mode, body: :file(Contents.new()) })
    :mkdir(path) => @create(path, Node { mode: folder_mode, body: :folder(Map()) })
    :write(path, offset, bytes) => @write(@file_at(path), offset, bytes)
    :append(path, bytes) => @write(@file_at(path), @size_of(@file_at(path)), bytes)
    :truncate(path, size) => @truncate(@file_at(path), size)
    :rename(from, to) => @rename(from, to)
    :link(from, to) => @link(from, to)
    :unlink(path) => @unlink(path)
    :rmdir(path) => @rmdir(path)
    :fsync(path) => @fsync(path)
    :sync => @sync()
    :commit(name) => @commit(name)
  }
}

// Records a change that comes last in each of `queues`, and also needs `needs`.
fn Translator.add_change(
  edit self,
  take edits: List<Edit>,
  take queues: List<Queue>,
  take needs: List<ChangeId> = [],
) -> ChangeId {
  claim result == old @changes.size
    and @changes.size == result + 1
    and @changes[result].line == @line

  id = @changes.size
  if @rules.has(:in_order) { queues.push(:everything) }
  needs.append(queues.filter_map(queue => @newest.get(queue)))
  for queue in queues { @newest[queue] = id }
  for each_edit in edits {
    if each_edit is :bind(slot, _) | :unbind(slot) and @live.find(slot) is some(unnamed) {
      @removals.get_or_insert(unnamed, []).push(id)
    }

    if each_edit is :resize(file, size) { @note_resize(file, size, id) }
    @live.apply(each_edit)
    @unflushed.get_or_insert(each_edit.node(), []).push(id)
  }

  @changes.push(Change { line: @line, edits, needs })
  id
}

fn Translator.fsync(edit self, path: [Text]) {
  node = @node_at(path)
  if @live.nodes[node].body is :symlink(_) {
    fail mistake(path, "is a symbolic link, which a log doesn't follow")
  }

  make_durable(edit @changes, @unflushed.swap_remove(node) else [], @line)
  @flushes = proof_only(@flushes + [Flush { line: @line, node }])
  if @rules.has(:fsync_keeps_name) { make_durable(edit @changes, @changes_along(path), @line) }
}

fn Translator.sync(edit self) {
  make_durable(edit @changes, @unflushed.values().flat_map(ids => ids), @line)
  @unflushed.clear()
  @flushes = proof_only(@flushes + [Flush { line: @line, node: none }])
}

// Whether the changes are the same, though some may be durable sooner.
spec fn is_hastened(changes: [Change], before: [Change]) -> Bool {
  changes.size == before.size and every id, change in changes {
    change.line == before[id].line
      and change.edits == before[id].edits
      and change.durable_from <= before[id].durable_from
  }
}

fn make_durable(edit changes: List<Change>, ids: [ChangeId], from: Line) {
  claim is_hastened(changes, old changes)
  claim every id in ids { id < changes.size and changes[id].durable_from <= from }

  for id in ids {
    changes[id].durable_from = min(changes[id].durable_from, from)
  }
}

fn Translator.commit(edit self, name: Str) {
  if @commits.get(name) is some(line) {
    fail Mistake { reason: "line {line} already has the commit {name}" }
  }

  @commits[name] = @line
}

// A durable change can't be there without what it needs, so that's durable too.
fn Translator.spread_durability(edit self) {
  for id in reverse 0..@changes.size {
    make_durable(edit @changes, copy @changes[id].needs, @changes[id].durable_from)
  }
}

// Once all of a file's names are durably gone, no state shows what became of its data. Counting
// that as durable spares the search every way of losing it, which would multiply all the later
// cuts.
fn Translator.settle_removed_files(edit self) {
  named = Set.of(@live.items().map(item => item.node))
  for node, removals in copy @removals {
    if named.has(node) or @is_folder(node) { continue }
    gone_from = removals.map(id => @changes[id].durable_from).max() else panic("it lost a name")
    make_durable(edit @changes, @unflushed_in(node), gone_from)
  }
}

fn Translator.finish(take self) -> History {
  @spread_durability()
  @settle_removed_files()
  commits = @commits.map((name, line) => Commit { line, name })

  // allow(slow-guard): a history is checked only once, and the proofs about cuts rest on that.
  History {
    start: take @start,
    changes: take @changes,
    commits,
    last_line: @line,
    flushes: @flushes,
  }
}

fn Translator.node_at(self, path: [Text]) -> NodeId {
  claim if succeeds { result == @live.node_at(path) }

  var node = tree.top
  for depth, name in path {
    invariant node == @live.node_at(path[..depth])

    if not @is_folder(node) { fail mistake(path[..depth], "isn't a folder") }
    node =
      @live.find(Slot { folder: node, name }) else fail mistake(path[..depth + 1], "doesn't exist")
  }

  node
}

fn mistake(path: [Text], problem: Str) -> Mistake {
  Mistake { reason: "{path_text(path)} {problem}" }
}
