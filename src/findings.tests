fn found(chunks: [Str]) -> List<Bool> {
  var findings = Findings(["a", "b", "ab"].map(name => Commit { line: 1, name }))
  for chunk in chunks { findings.add(chunk) }
  findings.finish()
}

test "a check names commits one by one, or all up to one" {
  expect found([]) == [false, false, false]
  expect found(["has ab\r\n  has  a"]) == [true, false, true]
  expect found(["through b\nthrough a\n"]) == [true, true, false]
}

test "other lines find nothing" {
  line = each("a", "lost a", "it has a", "has a problem", "has c", "has a{" ".repeat(999)}problem")
  expect found([line, "\nhas b\n"]) == [false, true, false]
}

test "a line can be split anywhere" {
  (output, at) = ("has ab\n", each(0..7))
  expect found([output[..at], output[at..]]) == [false, false, true]
}
