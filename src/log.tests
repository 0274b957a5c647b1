import codec
import system

fn only_operation(line: Str) -> Operation {
  [entry] = parse(line) else panic("the line has one operation")
  entry.operation
}

fn reason(line: Str) -> Text {
  _ = parse(line) catch e { return e.reason }
  "accepted"
}

test "reads each operation" {
  expect only_operation("create a/b") == :create(["a", "b"])
  expect only_operation("mkdir a") == :mkdir(["a"])
  expect only_operation(`write a 7 "x y\n\x00\""`) == :write(["a"], 7, [120, 32, 121, 10, 0, 34])
  expect only_operation("append a hex:00ff * 2") == :append(["a"], [0, 255, 0, 255])
  expect only_operation("truncate a 0") == :truncate(["a"], 0)
  expect only_operation(`rename "a b" c`) == :rename(["a b"], ["c"])
  expect only_operation("link a b") == :link(["a"], ["b"])
  expect only_operation("unlink a") == :unlink(["a"])
  expect only_operation("rmdir a") == :rmdir(["a"])
  expect only_operation("fsync .") == :fsync([])
  expect only_operation("sync") == :sync
  expect only_operation("commit order#7") == :commit("order#7")
}

test "comments and blank lines count as lines" {
  expect parse("# a store\n\n  sync  # all of it\r\nsync").map(entry => entry.line) == [3, 4]
  expect parse("sync\n\nflush a") fails BadLine { line: 3, .. }
}

test "a path can't leave the folder" {
  path = each("../a", "/a", "a/../b", "a//b", "a/", "./a", `""`, `"a\x00b"`)
  expect reason("create {path}").ends_with("isn't a plain path inside the folder")
}

test "a name can be as long as Linux allows" {
  expect reason("create {"n".repeat(255)}") == "accepted"
  expect reason("create {"n".repeat(256)}").ends_with("isn't a plain path inside the folder")
}

test "says what's wrong with a line" {
  expect reason("flush a") == `"flush" isn't an operation`
  expect reason("rename a") == "rename takes FROM TO"
  expect reason(`write a -1 "x"`) == `"-1" isn't a number from 0 to 2^60`
  expect reason("truncate a 1152921504606846977").ends_with("isn't a number from 0 to 2^60")
  expect reason(`append a "x`) == "a quote isn't closed"
  expect reason(`append a "x"y`) == "a closing quote needs a space after it"
  expect reason(`append a "\xZZ"`).starts_with("the escapes are")
  expect reason("append a hex:0").starts_with("data is written as")
  expect reason(`append a "x" "y"`) == "only * COUNT can follow the data"
  expect reason(`append a "xy" * 2000000000`) == "that's more than Linux takes in one write"
  expect reason(`commit "a b"`) == "a commit's name is one word of printable ASCII"
}

test "any bytes can be written" (bytes: List<u8>) {
  expect only_operation("append a \"{codec.escape_bytes(bytes)}\"") == :append(["a"], bytes)
  expect only_operation("append a hex:{codec.hex(bytes)}") == :append(["a"], bytes)
}

test "a printed path reads back" (bytes: List<u8>) {
  name =
    system.decode_file_name(concat([bytes.first_items(200).filter(b => b is not 0 | '/'), "x"]))
  expect only_operation("create {path_text([name, name])}") == :create([name, name])
}

test "a damaged line is read or refused" (position: u8, byte: u8?) {
  var line = copy `write "a b/c" 12 "x\x41\n" * 3 # note`.bytes
  at = Int(position) % line.size
  if byte is some(other) { line[at] = other } else { line.truncate(at) }
  _ = parse(line) catch e {
    expect e.line <= 2
    return
  }
}
