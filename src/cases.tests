import ./helpers { sketch }
import ./search { Search }

fn example() -> History {
  helpers.history_of(`create a; commit one; create b; write f 0 "ABCDEF"; link f c; fsync .`)
}

fn state(text: Str) -> Text { sketch(example().state_after(parse(text).cut(example()))) }

test "a case picks a moment and what's lost" {
  expect state("0") == "f=old"
  expect state("3:1") == "b= f=old"
  expect state("5:1-3,4.1,4.5") == "c=olCD__ f->c"
  expect state("6:4") == "a= b= c=old f->c"
}

test "neighboring losses are joined" {
  history = example()
  expect case_of(history, parse("5:3,1,4.2,4.1,5").cut(history)).text() == "5:1-3,4.1-2,5"
}

test "every cut's case reads back as that cut" {
  history = example()
  var search = Search(history)
  while search.next(history) is some(cut) {
    expect parse(case_of(history, cut).text()).cut(history) == cut
  }
}

test "a case that the rules forbid is refused" {
  expect state(each("6:1", "4:4.4")) fails Refusal.impossible
}

test "a case from another log is refused" {
  expect state(
    each("7", "3:4", "3:2", "3:3-1", "4:4.0", "4:4.6", "4:4.3-1")
  ) fails Refusal.not_in_log
}

test "text that isn't a case is refused" {
  expect parse(
    each("", "x", "3:", "3:1,", "-1", "3:1-2.1", "99999999999999999999")
  ) fails Refusal.malformed
}
