import ./helpers { sketch }

// Returns every state that a cut after the last line can leave, by trying every set of changes.
fn states(lines: Str, rule_list: Str = "posix") -> Text {
  history = helpers.history_of(lines, rule_list)
  var found = Set<Text>()
  for bits in 0..1 << history.changes.size {
    wanted = List.filled_by(history.changes.size, id => ((bits >> id) & 1) == 1)
    found.add(sketch(history.state_after(history.cut(history.last_line, wanted))))
  }

  found.keys().sorted().join(" | ")
}

fn refusal(lines: Str) -> Text {
  _ = helpers.history_of(lines) catch BadLine(e) { return "{e.line}: {e.reason}" }
  "accepted"
}

test "a write tears at sectors" {
  expect states(`write f 0 "NEW"`) == "f=NEW | f=NEd | f=olW | f=old"
  expect states(`write f 0 "NEW"`, "in-order") == "f=NEW | f=NEd | f=old"
  expect states(`write f 0 "NEW"`, "atomic-write") == "f=NEW | f=old"
}

test "an atomic write isn't torn by losing the size that made room for it" {
  expect states(`truncate f 6; write f 0 "ABCDE"`, "atomic-write") == "f=ABCDE_ | f=old | f=old___"
  expect states(`truncate f 6; write f 0 "ABC"`, "atomic-write")
    == "f=ABC | f=ABC___ | f=old | f=old___"
}

test "a sector never has a later write without an earlier one" {
  expect states(`write f 0 "A"; write f 1 "B"`) == "f=ABd | f=Ald | f=old"
}

test "an append can leave zeros, unless appends are safe" {
  expect states(`append f "AB"`)
    == "f=old | f=oldA | f=oldAB | f=oldA_ | f=old_ | f=old_B | f=old__"
  expect states(`append f "AB"`, "safe-append") == "f=old | f=oldA | f=oldAB"
}

test "a header can reach the disk without the size that it describes" {
  expect states(`append f "A"; write f 2 "H"`, "safe-append") == "f=olH | f=olHA | f=old | f=oldA"
}

test "rewriting a file can leave it empty, but never mixed with the old one" {
  expect states(`truncate f 0; append f "N"`, "safe-append") == "f= | f=N | f=old"
}

test "a write below a truncation doesn't wait for it" {
  expect states(`truncate f 2; write f 0 "N"`) == "f=Nl | f=Nld | f=ol | f=old"
}

test "a flush makes earlier writes durable, and not later ones" {
  flush = each("fsync f", "sync")
  expect states("append f \"AB\"; {flush}; write f 0 \"N\"") == "f=NldAB | f=oldAB"
}

test "flushing the folder does nothing for a file's data" {
  expect states(`write f 0 "N"; fsync .`) == "f=Nld | f=old"
}

test "a write or a commit that couldn't have happened is refused" {
  expect refusal(`sync; append g "x"`) == "2: g doesn't exist"
  expect refusal(`append f/g "x"`) == "1: f isn't a folder"
  expect refusal("truncate . 0") == "1: . isn't a regular file"
  expect refusal(`write f 1152921504606846975 "x"`) == "accepted"
  expect refusal(`write f 1152921504606846976 "x"`) == "1: the file would have more than 2^60 bytes"
  expect refusal("commit a; commit b; commit a") == "3: line 1 already has the commit a"
}

test "a flushed file can vanish until its folder is flushed" {
  lines = `create g; append g "x"; fsync g`
  expect states(lines) == "f=old | f=old g=x"
  expect states("{lines}; fsync .") == "f=old g=x"
  expect states(lines, "fsync-keeps-name") == "f=old g=x"
}

test "a flushed folder can vanish until its parent is flushed" {
  lines = "mkdir d; create d/g; rename d/g d/h; fsync d"
  expect states(lines) == "d/ f=old d/h= | f=old"
  expect states(lines, "ordered-names") == "d/ f=old d/h="
  expect states(lines, "fsync-keeps-name") == "d/ f=old d/h="
}

test "a rename can replace a file before the new data is there" {
  lines = `create t; append t "N"; rename t f; fsync .`
  expect states(lines) == "f= | f=N | f=_"
  expect states(lines, "posix,data-before-rename") == "f=N"
}

test "a rename by another name waits for the data too" {
  rule_list = each("data-before-rename", "posix,data-before-rename")
  lines = `link f g; sync; write f 0 "N"; rename f a; rename g b; rename b c`
  for state in states(lines, rule_list).split_text(" | ") {
    if state.contains("=old") { expect not ["a", "b", "c"].any(name => state.contains(name)) }
  }
}

test "a rename leaves one name only if renames are atomic" {
  expect states("rename f g") == "f=old | g=old"
  expect states("rename f g", "weakest") == " | f=old | f=old g->f | g=old"
}

test "a write follows its file through renames and links" {
  expect states(`rename f g; write g 0 "N"; fsync g`) == "f=Nld | g=Nld"
  expect states(`link f g; write g 0 "N"; fsync f`) == "f=Nld | f=Nld g->f"
  expect states("link f g; sync; rename f g") == "f=old g->f"
}

test "names can reach the disk out of order" {
  expect states("link f g; unlink f") == " | f=old | f=old g->f | g=old"
  expect states("link f g; unlink f", "ordered-names") == "f=old | f=old g->f | g=old"
}

test "atomic renames never lose a durable file" {
  lines = each(
    "mkdir d; rename f d/f",
    "mkdir d; rename f d/f; sync; rename d/f f; rmdir d",
    "mkdir d; mkdir e; rename f d/f; sync; rename d/f f; rename e d",
    "mkdir a; mkdir a/b; rename f a/f; sync; rename a/b b; rename a b/a",
  )

  expect states(lines).split_text(" | ").all(state => state.count("=old") == 1)
}

test "a change of names that couldn't have happened is refused" {
  expect refusal("create f") == "1: f already exists"
  expect refusal("mkdir f/d") == "1: f isn't a folder"
  expect refusal("create d/f") == "1: d doesn't exist"
  expect refusal("rmdir .") == "1: . is the top folder, which has no name to change"
  expect refusal("rmdir f") == "1: f isn't a folder"
  expect refusal("mkdir d; create d/g; rmdir d") == "3: d isn't empty"
  expect refusal("mkdir d; unlink d") == "2: d is a folder"
  expect refusal("mkdir d; link d e") == "2: d is a folder"
  expect refusal("mkdir d; rename f d") == "2: d is a folder"
  expect refusal("mkdir d; rename d f") == "2: f isn't a folder"
  expect refusal("mkdir d; rename d d/e") == "2: d can't be moved into itself"
}

// Besides the file f and the folder d, it starts with the links to_f and to_d.
fn refusal_with_links(lines: Str) -> Text {
  var start = helpers.tree_of([("f", "old")])
  bodies: List<(Text, tree.Body)> = [
    ("d", :folder(Map())),
    ("to_f", :symlink("f")),
    ("to_d", :symlink("d")),
  ]
  for (name, body) in bodies {
    node = start.add(Node { mode: 0o777, body })
    start.apply(:bind(Slot { folder: tree.top, name }, node))
  }

  (entries, posix) = (log.parse(lines.replace(";", "\n")), rules.parse("posix", 2))
  _ = history_of(start, entries, posix) catch e { return "{e.line}: {e.reason}" }
  "accepted"
}

test "a flush of a symbolic link isn't taken for one that does nothing" {
  expect refusal_with_links(`write f 0 "N"; fsync to_f`)
    == "2: to_f is a symbolic link, which a log doesn't follow"
}

// These are the only calls that Linux applies to a link itself. The rest would follow it, or fail.
const calls_on_a_link: List<Text> = ["rename @ new", "rename f @", "link @ new", "unlink @"]

test "an operation is refused unless it means the same whether or not links are followed" {
  call = each(
    "create @",
    "mkdir @",
    `write @ 0 "x"`,
    `append @ "x"`,
    "truncate @ 0",
    "rename @ new",
    "rename f @",
    "rename d @",
    "link @ new",
    "link f @",
    "unlink @",
    "rmdir @",
    "fsync @",
  )

  path = each("to_f", "to_d", "to_d/old", "to_d/new")
  is_accepted = refusal_with_links("create d/old; {call.replace("@", path)}") == "accepted"
  expect is_accepted == (calls_on_a_link.has(call) and not path.contains("/"))
}

test "a removed file's data is in doubt while any of its names may come back" {
  lines = `mkdir d; link f d/g; sync; write f 0 "N"; unlink f; unlink d/g; fsync .`
  expect states(lines) == "d/ | d/ d/g=Nld | d/ d/g=old"
}

type Small = Int where 0 <= it <= 7

// A write has one byte more than its count.
type FileStep = write(at: Small, count: Small) | truncate(Small)

// Returns what f holds if a running system does just the chosen steps, each of them whole.
fn replayed(steps: [FileStep], chosen_bits: Int) -> Text {
  var bytes = copy "old".bytes
  for i, step in steps {
    if ((chosen_bits >> i) & 1) == 0 { continue }
    match step {
      :write(at, count) => {
        bytes.grow_to(at + count + 1, 0)
        bytes[at..at + count + 1].fill(u8(65 + i))
      }
      :truncate(size) => {
        bytes.truncate(size)
        bytes.grow_to(size, 0)
      }
    }
  }

  "f={helpers.visible(bytes)}"
}

// This asks only what the promise means to a user, and knows nothing of sectors or order.
test "with atomic writes, a file is as some of its operations leave it, each done whole" (
  drawn: List<FileStep>,
  others: List<rules.Rule>,
) {
  steps = drawn.first_items(6)
  lines = List.filled_by(steps.size, i => match steps[i] {
    :write(at, count) => "write f {at} \"{Char(u8(65 + i))}\" * {count + 1}"
    :truncate(size) => "truncate f {size}"
  })

  whole = Set.of(List.filled_by(1 << steps.size, bits => replayed(steps, bits)))
  rule_list = (["atomic-write"] + others.first_items(1).map(rule => rule.word)).join(",")
  expect states(lines.join(";"), rule_list).split_text(" | ").filter(s => not whole.has(s)) == []
}

// Reading a history, and making each of its cuts, takes time for each of these.
fn need_count(routine: Str, rounds: Int, rule_list: Str) -> Int {
  lines = List.filled_by(rounds, round => routine.replace("@", "{round}")).join(";")
  helpers.history_of(lines, rule_list).changes.sum(change => change.needs.size)
}

test "a rename doesn't list again all the data that the one before it needed" {
  expect need_count(`append f "x"; rename f locked; rename locked f`, 500, "journaled") < 10_000
}

// Each leaves the names as they were. @ is the number of the round.
const chores: List<Text> = [
  `append f "xyz"`,
  `write f 1 "xyz"`,
  "truncate f 1",
  "truncate f 9",
  "rename f g; rename g f",
  "link f g; rename g h; unlink h",
  `create t; append t "x"; rename t f`,
  "mkdir d; rename f d/f; rename d/f f; rmdir d",
  "mkdir d@; rename d@ e; rmdir e",
  "fsync .",
]

test "a log that's twice as long has about twice as many needs" (picks: [u8; 4]) {
  routine = picks.map(pick => chores[Int(pick) % chores.size]).join(";")
  in_halves = "data-before-rename,atomic-write"
  rule_list = each("weakest", "journaled", "sequential", "journaled,atomic-write", in_halves)

  // Half a rename into a new folder follows no earlier rename, so it has to list all the data.
  if rule_list == in_halves and routine.contains("d/f") { return }
  expect 2 * need_count(routine, 60, rule_list) <= 5 * need_count(routine, 30, rule_list)
}
