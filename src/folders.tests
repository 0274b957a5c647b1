import system { FakeDisk }
import ./helpers { NoHoles, sketch, tree_of }
import ./holes { Span }

with Fs, Disk, FileInfo, FileControl = FakeDisk.new(), Holes = NoHoles {}

test "a folder is rebuilt with its links and modes" {
  io.make_folders("start/d/empty")
  io.save("start/d/a", "text")
  file_details.make_hard_link("start/d/a", "start/b")
  file_details.make_symlink("../b", "start/d/s")
  file_details.chmod("start/b", 0o4751)
  file_details.chmod("start/d", 0o555)
  state = read("start")
  expect sketch(state) == "b=text d/ d/a->b d/empty/ d/s@../b"

  build(state, io.Folder.open_or_create("copy"))
  expect read("copy").fingerprint() == state.fingerprint()
  expect io.is_same_file("copy/b", "copy/d/a")
  expect file_details.metadata("copy/b", true)?.mode == 0o751
  expect file_details.metadata("copy/d", true)?.mode == 0o555
}

test "a symbolic link with two names is still one link" {
  var state = tree_of([])
  link = state.add(Node { mode: 0o777, body: :symlink("target") })
  for name in ["a", "b"] { state.apply(:bind(Slot { folder: tree.top, name }, link)) }
  build(state, io.Folder.open_or_create("copy"))
  expect sketch(read("copy")) == "a@target b->a"
}

test "holes aren't read" {
  io.make_folders("start")
  io.save("start/f", concat([List.filled(8192, u8(0)), "end"]))
  Holes.data_spans.answer_next([Span { start: 8192, end: 8195 }])
  expect read("start").contents_of(1).page_offsets() == [8192]
}

test "a link that leads outside isn't built" {
  var state = tree_of([])
  link = state.add(Node { mode: 0o777, body: :symlink(each("/etc", "../real", "a/../../real")) })
  state.apply(:bind(Slot { folder: tree.top, name: "out" }, link))
  expect build(state, io.Folder.open_or_create("copy")) fails Unsupported { path: "out", .. }
}

test "a named pipe is refused" {
  io.make_folders("start")
  file_details.make_pipe("start/p", 0o600)
  expect read("start") fails Unsupported { path: "p", .. }
}

test "a full disk is a failure, and not a shorter file" {
  top = io.Folder.open_or_create("copy")
  Fs.free_bytes = 2
  expect build(tree_of([("f", "text")]), top) fails io.Error { reason: :full, .. }
}
