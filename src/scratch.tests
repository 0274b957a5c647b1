import system { FakeDisk }

with Fs, Disk, FileInfo, FileControl = FakeDisk.new()

fn fill(top: Path) {
  io.make_folders("{top}/1/state/sub")
  io.save("{top}/1/state/sub/f", "x")
}

test "the folder goes, whichever part of it was locked" {
  (depth, mode) = (each(0..4), each(0, 0o300, 0o555, 0o600))
  with_folder(top => {
    fill(top)
    path: [Path; 4] = [top, "{top}/1", "{top}/1/state", "{top}/1/state/sub"]
    file_details.chmod(path[depth], mode)
  })

  expect io.list_names("/tmp") == []
}

test "a state's place goes, even if the folder above it was locked" {
  with_folder(top => {
    fill(top)
    file_details.chmod(top, each(0, 0o555))
    remove_place(top, 1)
    expect io.list_names(top) == []
  })
}

test "the folder goes if the work fails" {
  expect with_folder(top => io.save("{top}/no/f", "x")) fails io.Error { reason: :missing, .. }
  expect io.list_names("/tmp") == []
}

test "the folder goes, however long after a cancel the work ends" {
  tasks.limit_waits(1s, () => with_folder(top => {
    fill(top)
    _ = tasks.uncanceled(forever, () => tasks.sleep(1m))
  }))

  expect io.list_names("/tmp") == []
}

test "a link that's put in a state's place isn't followed" {
  io.make_folders("/mine/sub")
  file_details.chmod("/mine/sub", 0o555)
  with_folder(top => {
    file_details.make_symlink("/mine", place(top, 1))
    file_details.chmod(top, 0o555)
    remove_place(top, 1)
  })

  expect file_details.metadata("/mine/sub", true)?.mode == 0o555
}
