test "later words change earlier ones" {
  expect parse("posix,safe-append", 512).chosen == Set.of([Rule.atomic_rename, Rule.safe_append])
  expect parse("posix,no-atomic-rename", 512).chosen.is_empty()
  expect parse("no-atomic-rename,posix", 512).list() == "posix"
}

test "an unknown word is refused" {
  word = each("ext9", "", "no-posix", "no-no-in-order")
  expect parse("posix,{word}", 512) fails UnknownRule { .. }
}

test "the printed list means the same rules" (chosen: List<Rule>) {
  rules = Rules { chosen: Set.of(chosen), sector_size: 512 }
  expect parse(rules.list(), 512) == rules
}
