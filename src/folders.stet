// Moves trees between memory and the disk.
import file_details
import grants
import io
import system
import tasks
import ./contents { Contents }
import ./holes { Holes }
import ./log { Offset }
import ./tree { Body, Item, Mode, Node, NodeId, Slot, Tree }

// Something that a state can't have in it.
pub data Unsupported { path: Text, reason: Text }

pub fn read(path: Path) -> Tree {
  claim never uses files except [files.read]

  top = io.Folder.open_to_read(path)
  var state = Tree(permissions(file_details.metadata_of(top).mode))
  var by_inode = Map<(Int, Int), NodeId>(), folders: List<(Text, NodeId)> = [("", tree.top)]
  while folders.pop() is some((folder_path, folder)) {
    for name in top.list_names(folder_path) {
      below = if folder_path.is_empty() { name } else { "{folder_path}/{name}" }
      details = file_details.metadata_in(top, below) else fail top.error(below, :changed)
      inode = (details.device, details.inode)
      known = if details.kind is :folder { none } else { by_inode.get(inode) }
      node = known else state.add(Node {
        mode: permissions(details.mode),
        body: read_body(path, top, below, details.kind),
      })

      by_inode[inode] = node
      state.apply(:bind(Slot { folder, name }, node))
      if details.kind is :folder { folders.push((below, node)) }
    }
  }

  state
}

// A copy belongs to whoever runs the explorer, so it mustn't keep a set-user-ID bit.
fn permissions(mode: Int) -> Mode { mode & 0o777 }

fn read_body(top_path: Path, top: io.Folder, below: Str, kind: system.FileKind) -> Body {
  match kind {
    :folder => :folder(Map())
    :file => :file(read_contents(top_path, top, below))
    :link => :symlink(system.decode_file_name(file_details.link_target_in(top, below)))
    :pipe | :socket | :char_device | :block_device | :unknown => fail Unsupported {
      path: below,
      reason: "it isn't a file, a folder or a link",
    }
  }
}

fn read_contents(top_path: Path, top: io.Folder, below: Str) -> Contents {
  file = top.open(below)
  size = Offset.of(file.size()) else fail top.error(below, :too_large)
  spans = Holes.data_spans(grants.readable(top_path), system.raw_name_bytes(below)) catch e {
    fail Unsupported { path: below, reason: "its holes can't be found: {e.message}" }
  }

  var contents = Contents()
  contents.resize(size)
  for span in spans {
    var at: Offset = span.start
    file.read_with(at: span.start, max_bytes: span.end - span.start, chunk => {
      contents.write(at, chunk)
      at += chunk.size
    })
  }

  contents
}

// Fills an empty folder. Nothing is flushed, since a state can always be built again.
pub fn build(state: Tree, top: io.Folder) {
  items = state.items()
  for item in items {
    if not tasks.yield_now() { fail top.error(item.path, :canceled) }
    build_item(state, item, top)
  }

  // A folder may be read-only, so it gets its mode after all that's below it.
  for item in items.reversed() {
    node = state.nodes[item.node]
    if node.body is not :symlink(_) { file_details.set_metadata(top, item.path, mode: node.mode) }
  }

  file_details.set_metadata(top, mode: state.nodes[tree.top].mode)
}

fn build_item(state: Tree, item: Item, top: io.Folder) {
  body = state.nodes[item.node].body
  if item.first_path is some(first) {
    // From this name the link may lead somewhere else, and only making one here checks that.
    if body is :symlink(target) {
      build_symlink(top, item.path, target)
      top.remove(item.path, durable: false)
    }

    return file_details.make_hard_link_in(top, first, item.path)
  }

  match body {
    :folder(_) => top.make_folders(item.path, mode: 0o700, durable: false)
    :file(contents) => build_file(contents, top.create_new(item.path, none, mode: 0o600))
    :symlink(target) => build_symlink(top, item.path, target)
  }
}

// Through a link to the outside, every recovery would change the same real files.
fn build_symlink(top: io.Folder, path: Str, target: Str) {
  file_details.make_symlink_below(top, path, target) catch io.Error { reason: :invalid, .. } {
    fail Unsupported { path, reason: "a link has to lead plainly to a name inside" }
  }
}

fn build_file(contents: Contents, take file: io.File) {
  file.resize(contents.size)
  for offset in contents.page_offsets() {
    // Other tasks have to go on reading their commands' output, and timing them.
    if not tasks.yield_now() { fail file.error(:canceled) }
    file.write_at(offset, contents.page_at(offset))
  }

  file.close()
}
