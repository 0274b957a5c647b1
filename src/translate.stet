// Works out what a log's operations mean under the chosen rules: the changes that each is made of,
// what each change needs, and when it becomes durable.
import ./contents { Contents }
import ./history { Change, ChangeId, Commit, History }
import ./log { BadLine, Entry, Line, Mistake, Offset, Operation, path_text }
import ./rules { Rules }
import ./tree { Edit, Node, NodeId, Slot, Tree }

part translate_data, translate_names

// The changes in one queue reach the disk in the order that they were made.
type Queue =
  | sector(NodeId, Int)
  | size(NodeId)
  | name(Slot)
  | all_names
  | folder_renames
  | everything

type Translator {
  rules: Rules,
  start: Tree,
  live: Tree,  // The folder as the running store saw it.
  line: Line = 0,
  changes: List<Change> = [],
  commits: Map<Text, Line> = Map(),
  newest: Map<Queue, ChangeId> = Map(),
  unflushed: Map<NodeId, List<ChangeId>> = Map(),  // What a flush of each node would make durable.
  shrinks: Map<NodeId, List<Shrink>> = Map(),
  removals: Map<NodeId, List<ChangeId>> = Map(),  // The changes that took a name from each node.
}

// Fails with a BadLine if an operation couldn't have succeeded.
pub fn history_of(start: Tree, entries: [Entry], rules: Rules) -> History {
  var translator = Translator { rules, start, live: start }
  for entry in entries {
    translator.line = entry.line
    translator.perform(entry.operation) catch e {
      fail BadLine { line: entry.line, reason: e.reason }
    }
  }

  translator.finish()
}

fn Translator.perform(edit self, operation: Operation) {
  match operation {
    :create(path) => @create(path, Node { mode: file_mode, body: :file(Contents.new()) })
    :mkdir(path) => @create(path, Node { mode: folder_mode, body: :folder(Map()) })
    :write(path, offset, bytes) => @write(@file_at(path), offset, bytes)
    :append(path, bytes) => @write(@file_at(path), @size_of(@file_at(path)), bytes)
    :truncate(path, size) => @truncate(@file_at(path), size)
    :rename(from, to) => @rename(from, to)
    :link(from, to) => @link(from, to)
    :unlink(path) => @unlink(path)
    :rmdir(path) => @rmdir(path)
    :fsync(path) => @fsync(path)
    :sync => for node in @unflushed.keys() { @flush(node) }
    :commit(name) => @commit(name)
  }
}

// Records a change that comes last in each of `queues`, and also needs `needs`.
fn Translator.add_change(
  edit self,
  take edits: List<Edit>,
  take queues: List<Queue>,
  take needs: List<ChangeId> = [],
) -> ChangeId {
  id = @changes.size
  if @rules.has(:in_order) { queues.push(:everything) }
  needs.append(queues.filter_map(queue => @newest.get(queue)))
  for queue in queues { @newest[queue] = id }
  for each_edit in edits {
    if each_edit is :bind(slot, _) | :unbind(slot) and @live.find(slot) is some(unnamed) {
      @removals.get_or_insert(unnamed, []).push(id)
    }

    @live.apply(each_edit)
    @unflushed.get_or_insert(each_edit.node(), []).push(id)
  }

  @changes.push(Change { line: @line, edits, needs })
  id
}

fn Translator.fsync(edit self, path: [Text]) {
  @flush(@node_at(path))
  if @rules.has(:fsync_keeps_name) {
    for id in @changes_along(path) { @make_durable(id, @line) }
  }
}

fn Translator.flush(edit self, node: NodeId) {
  for id in @unflushed.swap_remove(node) else [] { @make_durable(id, @line) }
}

fn Translator.make_durable(edit self, id: ChangeId, from: Line) {
  @changes[id].durable_from = min(@changes[id].durable_from, from)
}

fn Translator.commit(edit self, name: Str) {
  if @commits.get(name) is some(line) {
    fail Mistake { reason: "line {line} already has the commit {name}" }
  }

  @commits[name] = @line
}

// A durable change can't be there without what it needs, so that's durable too.
fn Translator.spread_durability(edit self) {
  for id in reverse 0..@changes.size {
    for need in copy @changes[id].needs { @make_durable(need, @changes[id].durable_from) }
  }
}

// Once all of a file's names are durably gone, no state shows what became of its data. Counting
// that as durable spares the search every way of losing it, which would multiply all the later
// cuts.
fn Translator.settle_removed_files(edit self) {
  named = Set.of(@live.items().map(item => item.node))
  for node, removals in copy @removals {
    if named.has(node) or @is_folder(node) { continue }
    gone_from = removals.map(id => @changes[id].durable_from).max() else panic("it lost a name")
    for id in @unflushed_in(node) { @make_durable(id, gone_from) }
  }
}

fn Translator.finish(take self) -> History {
  @spread_durability()
  @settle_removed_files()
  commits = @commits.map((name, line) => Commit { line, name })

  // allow(slow-guard): a history is checked only once, and the proofs about cuts rest on that.
  History { start: take @start, changes: take @changes, commits, last_line: @line }
}

fn Translator.node_at(self, path: [Text]) -> NodeId {
  var node = tree.top
  for depth, name in path {
    if not @is_folder(node) { fail mistake(path[..depth], "isn't a folder") }
    node =
      @live.find(Slot { folder: node, name }) else fail mistake(path[..depth + 1], "doesn't exist")
  }

  node
}

fn mistake(path: [Text], problem: Str) -> Mistake {
  Mistake { reason: "{path_text(path)} {problem}" }
}
