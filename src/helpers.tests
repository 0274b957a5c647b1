// Helpers that several modules' tests share.
import codec
import grants
import ./contents { Contents }
import ./history { History }
import ./holes { Holes, Span }
import ./log
import ./rules
import ./translate
import ./tree { Node, Slot, Tree }

pub fn all_bytes(contents: Contents) -> List<u8> {
  var bytes = List.filled(contents.size, u8(0))
  for offset in contents.page_offsets() {
    for i, byte in contents.page_at(offset) { bytes[offset + i] = byte }
  }

  bytes
}

// Returns a top folder that holds these files, each a name and its text.
pub fn tree_of(files: [(Str, Str)]) -> Tree {
  var made = Tree.new()
  for (name, text) in files {
    file = made.add(Node { mode: 0o644, body: :file(Contents.new()) })
    made.apply(:write(file, 0, text.bytes))
    made.apply(:resize(file, text.size))
    made.apply(:bind(Slot { folder: tree.top, name }, file))
  }

  made
}

// Returns one line such as `a=text b->a d/ d/c=_x`, where b is a hard link and _ is a zero byte.
pub fn sketch(state: Tree) -> Text {
  parts = state.items().map(item => {
    if item.first_path is some(first) { return "{item.path}->{first}" }
    match state.nodes[item.node].body {
      :file(contents) => "{item.path}={visible(all_bytes(contents))}"
      :folder(_) => "{item.path}/"
      :symlink(target) => "{item.path}@{target}"
    }
  })

  parts.join(" ")
}

pub fn visible(bytes: [u8]) -> Text { codec.escape_bytes(bytes).replace(`\x00`, "_") }

// Takes a log with ; between its lines. It starts with the file f, and sectors are two bytes long.
pub fn history_of(lines: Str, rule_list: Str = "posix") -> History {
  entries = log.parse(lines.replace(";", "\n"))
  translate.history_of(tree_of([("f", "old")]), entries, rules.parse(rule_list, 2))
}

// A fake disk's files have no holes.
pub data NoHoles {}

pub NoHoles is Holes {
  fn data_spans(self, _folder: grants.Readable, _path: [u8]) -> List<Span> {
    [Span { start: 0, end: 1 << 40 }]
  }
}
