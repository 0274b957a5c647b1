// Operations that add, move and remove names.
part of translate

// The log gives no modes, so these are what the usual umask leaves.
const file_mode = 0o644
const folder_mode = 0o755

// Returns the slot of the path's last name, which may be empty.
fn Translator.slot_at(self, path: [Text]) -> Slot {
  name = path.last() else fail mistake(path, "is the top folder, which has no name to change")
  parent = path[..path.size - 1]
  folder = @node_at(parent)
  if not @is_folder(folder) { fail mistake(parent, "isn't a folder") }
  Slot { folder, name }
}

fn Translator.empty_slot_at(self, path: [Text]) -> Slot {
  slot = @slot_at(path)
  if @live.find(slot) is not none { fail mistake(path, "already exists") }
  slot
}

fn Translator.is_folder(self, node: NodeId) -> Bool { @live.nodes[node].body is :folder(_) }

// Changes to one name reach the disk in order, whatever the rules.
fn Translator.name_queues(self, slots: [Slot]) -> List<Queue> {
  var queues = slots.map(slot => Queue.name(slot))
  if @rules.has(:ordered_names) { queues.push(:all_names) }
  queues
}

// Returns the changes that gave the path each of its names.
fn Translator.changes_along(self, path: [Text]) -> List<ChangeId> {
  var ids = List<ChangeId>()
  for depth in 1..=path.size {
    if @newest.get(:name(@slot_at(path[..depth]))) is some(id) { ids.push(id) }
  }

  ids
}

fn Translator.unflushed_in(self, node: NodeId) -> List<ChangeId> { @unflushed.get(node) else [] }

fn Translator.create(edit self, path: [Text], node: Node) {
  slot = @empty_slot_at(path)
  _ = @start.add(node)
  id = @live.add(node)
  _ = @add_change([:bind(slot, id)], @name_queues([slot]))
}

fn Translator.link(edit self, from: [Text], to: [Text]) {
  node = @node_at(from)
  if @is_folder(node) { fail mistake(from, "is a folder") }
  slot = @empty_slot_at(to)
  _ = @add_change([:bind(slot, node)], @name_queues([slot]))
}

fn Translator.unlink(edit self, path: [Text]) {
  if @is_folder(@node_at(path)) { fail mistake(path, "is a folder") }
  slot = @slot_at(path)
  _ = @add_change([:unbind(slot)], @name_queues([slot]))
}

fn Translator.rmdir(edit self, path: [Text]) {
  slot = @slot_at(path)
  _ = @add_change([:unbind(slot)], @name_queues([slot]), @changes_that_emptied(path))
}

// A folder's removal needs these, or it could take a file along that was only moved out of it.
fn Translator.changes_that_emptied(self, path: [Text]) -> List<ChangeId> {
  folder = @node_at(path)
  if not @is_folder(folder) { fail mistake(path, "isn't a folder") }
  if not @live.names_in(folder).is_empty() { fail mistake(path, "isn't empty") }
  @unflushed_in(folder)
}

fn Translator.rename(edit self, from: [Text], to: [Text]) {
  node = @node_at(from)
  (source, target) = (@slot_at(from), @slot_at(to))
  replaced = @live.find(target)
  if replaced == some(node) { return }  // As POSIX says, both names stay.

  var needs = List<ChangeId>(), queues = @name_queues([source, target])
  if @is_folder(node) {
    if to.first_items(from.size) == from { fail mistake(from, "can't be moved into itself") }
    if replaced is not none { needs = @changes_that_emptied(to) }
    queues.push(:folder_renames)  // Out of order, two folders could end up inside each other.
  } else {
    if replaced is some(other) and @is_folder(other) { fail mistake(to, "is a folder") }
    if not @rules.has(:atomic_rename) { return @rename_in_halves(node, source, target) }
    needs = @data_before_rename(node, [source, target])
  }

  // What's moved to a folder that has vanished would have neither name.
  if source.folder != target.folder { needs.append(@changes_along(to[..to.size - 1])) }
  id = @add_change([:bind(target, node), :unbind(source)], queues, needs)
  @renames[(node, target)] = id
}

fn Translator.rename_in_halves(edit self, file: NodeId, source: Slot, target: Slot) {
  needs = @data_before_rename(file, [target])
  id = @add_change([:bind(target, file)], @name_queues([target]), needs)
  @renames[(file, target)] = id
  _ = @add_change([:unbind(source)], @name_queues([source]))
}

// Returns the data that a rename needs, if it changes these names. It follows any earlier rename
// of the file to one of them, so what that one needed is left out.
fn Translator.data_before_rename(self, file: NodeId, slots: [Slot]) -> List<ChangeId> {
  if not @rules.has(:data_before_rename) { return [] }
  ids = @unflushed.get(file) else return []
  earlier = slots.filter_map(slot => @renames.get((file, slot))).max() else 0
  copy ids[ids.partition_point(id => id < earlier)..]
}
