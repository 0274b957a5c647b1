import system { FakeDisk }
import ./helpers { NoHoles, sketch, tree_of }
import ./holes { Span }

with Fs, Disk, FileInfo, FileControl = FakeDisk.new(), Holes = NoHoles {}

test "a folder is rebuilt with its links and modes" {
  io.make_folders("start/d/empty")
  io.save("start/d/a", "text")
  file_details.make_hard_link("start/d/a", "start/b")
  file_details.make_symlink("../b", "start/d/s")
  file_details.chmod("start/b", 0o4751)
  file_details.chmod("start/d", 0o555)
  state = read("start")
  expect sketch(state) == "b=text d/ d/a->b d/empty/ d/s@../b"

  build(state, io.Folder.open_or_create("copy"))
  expect read("copy").fingerprint() == state.fingerprint()
  expect io.is_same_file("copy/b", "copy/d/a")
  expect file_details.metadata("copy/b", true)?.mode == 0o751
  expect file_details.metadata("copy/d", true)?.mode == 0o555
}

test "a symbolic link with two names is still one link" {
  var state = tree_of([])
  link = state.add(Node { mode: 0o777, body: :symlink("target") })
  for name in ["a", "b"] { state.apply(:bind(Slot { folder: tree.top, name }, link)) }
  build(state, io.Folder.open_or_create("copy"))
  expect sketch(read("copy")) == "a@target b->a"
}

type Kind = file | folder | link_beside | link_above

// A new node, or with `again` another name for an earlier one, in one of the folders so far.
data Addition { parent: u8, kind: Kind, again: u8?, is_private: Bool }

fn Addition.node(self) -> Node {
  mode = if @is_private { 0o700 } else { 0o755 }
  match @kind {
    :file => Node { mode, body: tree_of([("f", "x".repeat(Int(@parent)))]).nodes[1].body }
    :folder => Node { mode, body: :folder(Map()) }
    :link_beside => Node { mode: 0o777, body: :symlink("n0") }
    :link_above => Node { mode: 0o777, body: :symlink("../n0") }
  }
}

test "any state is built just as it is, unless a link would lead outside" (
  additions: List<Addition>,
) {
  var state = Tree(), parents: List<NodeId> = [tree.top], others = List<NodeId>()
  var leads_outside = false
  for i, addition in additions.first_items(12) {
    node = if addition.again is some(pick) and not others.is_empty() {
      others[Int(pick) % others.size]
    } else {
      state.add(addition.node())
    }

    folder = parents[Int(addition.parent) % parents.size]
    state.apply(:bind(Slot { folder, name: "n{i}" }, node))
    body = state.nodes[node].body
    if body is :folder(_) { parents.push(node) } else { others.push(node) }
    if folder == tree.top and body is :symlink("../n0") { leads_outside = true }
  }

  top = io.Folder.open_or_create("copy")
  if leads_outside {
    expect build(state, top) fails Unsupported { .. }
    return
  }

  build(state, top)
  copied = read("copy")
  expect sketch(copied) == sketch(state) and copied.fingerprint() == state.fingerprint()
}

test "holes aren't read" {
  io.make_folders("start")
  io.save("start/f", concat([List.filled(8192, u8(0)), "end"]))
  Holes.data_spans.answer_next([Span { start: 8192, end: 8195 }])
  expect read("start").contents_of(1).page_offsets() == [8192]
}

test "a link that leads outside isn't built" {
  var state = tree_of([])
  link = state.add(Node { mode: 0o777, body: :symlink(each("/etc", "../real", "a/../../real")) })
  state.apply(:bind(Slot { folder: tree.top, name: "out" }, link))
  expect build(state, io.Folder.open_or_create("copy")) fails Unsupported { path: "out", .. }
}

test "a named pipe is refused" {
  io.make_folders("start")
  file_details.make_pipe("start/p", 0o600)
  expect read("start") fails Unsupported { path: "p", .. }
}

test "a full disk is a failure, and not a shorter file" {
  top = io.Folder.open_or_create("copy")
  Fs.free_bytes = 2
  expect build(tree_of([("f", "text")]), top) fails io.Error { reason: :full, .. }
}
