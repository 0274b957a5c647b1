import ./helpers { all_bytes }

type Position = Int where 0 <= it <= 3 * page_size
type Step = write(at: Position, count: Position, byte: u8) | resize(Position)

test "agrees with a plain list of bytes" (steps: List<Step>) {
  var contents = Contents.new(), plain = List<u8>()
  for step in steps {
    match step {
      :write(at, count, byte) => {
        contents.write(at, List.filled(count, byte))
        contents.resize(max(contents.size, at + count))
        plain.grow_to(at + count, 0)
        for i in at..at + count { plain[i] = byte }
      }
      :resize(size) => {
        contents.resize(size)
        plain.truncate(size)
        plain.grow_to(size, 0)
      }
    }
  }

  expect all_bytes(contents) == plain
}

test "only the pages that were written take room" {
  var contents = Contents.new()
  contents.write(1 << 40, "end")
  contents.write(page_size - 1, "ab")
  contents.resize(1 << 50)
  expect contents.page_offsets() == [0, page_size, 1 << 40]

  contents.resize(page_size)
  contents.resize(1 << 50)
  expect contents.page_offsets() == [0]
}

test "bytes past the size show once the file grows" {
  var contents = Contents.new()
  contents.write(0, "abc")
  expect contents.page_offsets() == []
  contents.resize(2)
  expect all_bytes(contents) == "ab".bytes
}
