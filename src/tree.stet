// A folder and everything in it, in memory. As on a disk, names are kept apart from the nodes that
// they lead to, so a file can have several names or none.
import sha256 { Sha256 }
import ./contents { Contents }
import ./log { Offset }

pub type NodeId = Size
pub type Mode = Int where 0 <= it <= 0o777
pub type Body = file(Contents) | folder(Map<Text, NodeId>) | symlink(Text)
pub data Node { mode: Mode, body: Body }

pub const top: NodeId = 0

// A place for a name in a folder.
pub data Slot { folder: NodeId, name: Text }

pub type Edit =
  | write(NodeId, Offset, List<u8>)
  | resize(NodeId, Offset)
  | bind(Slot, NodeId)
  | unbind(Slot)

// Returns the file or folder that the edit changes.
pub fn Edit.node(self) -> NodeId {
  // A name belongs to the folder that it's in, and not to what it leads to.
  claim if self is :bind(slot, _) | :unbind(slot) { result == slot.folder }
  claim if self is :write(file, _, _) | :resize(file, _) { result == file }

  match self {
    :write(file, _, _) | :resize(file, _) => file
    :bind(slot, _) | :unbind(slot) => slot.folder
  }
}

pub type Tree { pub readonly nodes: List<Node> }

// A name below the top folder. If it's a hard link, `first_path` is the name that was listed first.
pub data Item { path: Text, node: NodeId, first_path: Text? }

pub type Fingerprint = [u8; 32]

pub fn Tree.new(mode: Mode = 0o755) -> Tree {
  Tree { nodes: [Node { mode, body: :folder(Map()) }] }
}

// The node has no name until one is bound to it.
pub fn Tree.add(edit self, take node: Node) -> NodeId {
  id = @nodes.size
  @nodes.push(node)
  id
}

pub fn Tree.find(self, slot: Slot) -> NodeId? {
  :folder(names) = @nodes[slot.folder].body else return none
  names.get(slot.name)
}

// These three say what a tree holds. What isn't a folder has no names, and what isn't a file is
// empty.
pub spec fn Tree.name_at(self, slot: Slot) -> NodeId? {
  if @nodes.get(slot.folder) is some(node) and node.body is :folder(names) {
    names.get(slot.name)
  } else {
    none
  }
}

pub spec fn Tree.size_at(self, file: NodeId) -> Int {
  if @nodes.get(file) is some(node) and node.body is :file(contents) { contents.size } else { 0 }
}

pub spec fn Tree.byte_at(self, file: NodeId, position: Int) -> u8 {
  if @nodes.get(file) is some(node) and node.body is :file(contents) {
    contents.byte_at(position)
  } else {
    0
  }
}

// What a path leads to, from the top folder.
pub spec fn Tree.node_at(self, path: [Text]) -> NodeId? {
  name = path.last() else return top
  folder = @node_at(path[..path.size - 1]) else return none
  @name_at(Slot { folder, name })
}

// A name leads where the last edit to it says, or else where it did at the start.
pub spec fn name_after(start: Tree, edits: [Edit], slot: Slot) -> NodeId? {
  last = edits.last() else return start.name_at(slot)
  match last {
    :bind(changed, node) if changed == slot => node
    :unbind(changed) if changed == slot => none
    else => name_after(start, edits[..edits.size - 1], slot)
  }
}

pub spec fn size_after(start: Tree, edits: [Edit], file: NodeId) -> Int {
  last = edits.last() else return start.size_at(file)
  match last {
    :resize(changed, size) if changed == file => size
    else => size_after(start, edits[..edits.size - 1], file)
  }
}

// A byte is the last one that was written there, unless the file has been cut short of it since.
pub spec fn byte_after(start: Tree, edits: [Edit], file: NodeId, position: Int) -> u8 {
  last = edits.last() else return start.byte_at(file, position)
  earlier = edits[..edits.size - 1]
  match last {
    :write(changed, offset, bytes)
      if changed == file and offset <= position < offset + bytes.size => bytes[position - offset]
    :resize(changed, size)
      if changed == file and size <= position and size < size_after(start, earlier, file) => 0
    else => byte_after(start, earlier, file, position)
  }
}

// Whether every name, size and byte is as these edits leave it.
pub spec fn Tree.shows(self, start: Tree, edits: [Edit]) -> Bool {
  (every slot: Slot { @name_at(slot) == name_after(start, edits, slot) })
    and (every file: NodeId { @size_at(file) == size_after(start, edits, file) })
    and every file: NodeId {
      every position: Offset {
        @byte_at(file, position) == byte_after(start, edits, file, position)
      }
    }
}

pub fn Tree.apply(edit self, change: Edit) {
  claim @shows(old self, [change])

  match change {
    :write(file, offset, bytes) => @contents_of(file).write(offset, bytes)
    :resize(file, size) => @contents_of(file).resize(size)
    :bind(slot, node) => @names_in(slot.folder)[slot.name] = node
    :unbind(slot) => _ = @names_in(slot.folder).swap_remove(slot.name)
  }
}

pub fn Tree.contents_of(self, file: NodeId) -> edit Contents {
  if edit @nodes[file].body is :file(contents) { return contents }
  panic("the node is a file")
}

pub fn Tree.names_in(self, folder: NodeId) -> edit Map<Text, NodeId> {
  if edit @nodes[folder].body is :folder(names) { return names }
  panic("the node is a folder")
}

pub fn Tree.largest_file(self) -> Offset {
  @nodes.map(node => if node.body is :file(contents) { contents.size } else { 0 }).max() else 0
}

// Lists what can be reached from the top, with each folder before what it holds. The order doesn't
// depend on how the tree came about.
pub fn Tree.items(self) -> List<Item> {
  var items = List<Item>(), first_paths = Map<NodeId, Text>()
  var folders = Deque<(Text, NodeId)>()
  folders.push_back(("", top))
  while folders.pop_front() is some((prefix, folder)) {
    names = @names_in(folder)
    for name in names.keys().sorted() {
      node = names.get(name) else panic("the name was just listed")
      path = "{prefix}{name}"
      items.push(Item { path, node, first_path: first_paths.get(node) })
      if first_paths.has(node) { continue }
      if @nodes[node].body is :folder(_) { folders.push_back(("{path}/", node)) }
      first_paths[node] = path
    }
  }

  items
}

// Two trees have the same fingerprint if they have the same names, modes, bytes, holes and links.
pub fn Tree.fingerprint(self) -> Fingerprint {
  var hash = Sha256.new()
  for item in @items() {
    node = @nodes[item.node]
    hash.add("{item.path}\u{0}{node.mode} ")
    if item.first_path is some(first) {
      hash.add("link {first}\u{0}")
      continue
    }

    match node.body {
      :folder(_) => hash.add("folder\u{0}")
      :symlink(target) => hash.add("symlink {target}\u{0}")
      :file(contents) => {
        offsets = contents.page_offsets()
        hash.add("file {contents.size} {offsets}\u{0}")
        for offset in offsets { hash.add(contents.page_at(offset)) }
      }
    }
  }

  hash.digest()
}
