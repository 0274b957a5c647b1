// Reads the log of what a store did, which has one operation on each line. README.md has the
// format.
import codec
import system

// A line of the log, counted from 1. It's also a moment: the one just after that line, with 0 for
// the moment before the first.
pub type Line = Size

// A position in a file, or a file's size. It leaves room to add a write's length.
pub type Offset = Int where 0 <= it <= max_offset

pub const max_offset = 1 << 60
const max_name_bytes = 255           // NAME_MAX
const max_write_bytes = 0x7fff_f000  // The most that Linux takes in one write.

// The names on the way down from the top folder, which itself has none.
pub type Names = List<Text>

pub type Operation =
  | create(Names)
  | mkdir(Names)
  | write(Names, Offset, List<u8>)
  | append(Names, List<u8>)
  | truncate(Names, Offset)
  | rename(Names, Names)
  | link(Names, Names)
  | unlink(Names)
  | rmdir(Names)
  | fsync(Names)
  | sync
  | commit(Text)

pub data Entry { line: Line, operation: Operation }

pub data BadLine { line: Line, reason: Text }

// What's wrong with a line, before its number is known.
pub data Mistake { reason: Text }

table Verb | operands: Str {
  create   | "PATH"
  mkdir    | "PATH"
  write    | "PATH OFFSET DATA [* COUNT]"
  append   | "PATH DATA [* COUNT]"
  truncate | "PATH SIZE"
  rename   | "FROM TO"
  link     | "FROM TO"
  unlink   | "PATH"
  rmdir    | "PATH"
  fsync    | "PATH"
  sync     | "nothing"
  commit   | "NAME"
}

data Word { bytes: List<u8>, is_quoted: Bool }

pub spec fn is_in_order(entries: [Entry]) -> Bool {
  every i in 1..entries.size { entries[i - 1].line < entries[i].line }
}

pub fn parse(text: [u8]) -> List<Entry> {
  claim if succeeds { is_in_order(result) }

  var entries = List<Entry>(), line: Line = 0
  for bytes in text.split('\n') {
    line += 1
    parsed = parse_line(bytes) catch e { fail BadLine { line, reason: e.reason } }
    if parsed is some(operation) { entries.push(Entry { line, operation }) }
  }

  entries
}

// Returns none if the line is blank or only a comment.
fn parse_line(line: [u8]) -> Operation? {
  words = split_words(line)
  first = try words.first()
  verb = Verb.from_name(first.bytes.utf8_lossy())
    else fail Mistake { reason: "{quoted(first.bytes)} isn't an operation" }
  operands = words[1..]
  match (verb, operands) {
    (:create, [path]) => :create(parse_path(path))
    (:mkdir, [path]) => :mkdir(parse_path(path))
    (:write, [path, offset, _, ..]) =>
      :write(parse_path(path), parse_number(offset), parse_data(operands[2..]))
    (:append, [path, _, ..]) => :append(parse_path(path), parse_data(operands[1..]))
    (:truncate, [path, size]) => :truncate(parse_path(path), parse_number(size))
    (:rename, [from, to]) => :rename(parse_path(from), parse_path(to))
    (:link, [from, to]) => :link(parse_path(from), parse_path(to))
    (:unlink, [path]) => :unlink(parse_path(path))
    (:rmdir, [path]) => :rmdir(parse_path(path))
    (:fsync, [path]) => :fsync(parse_path(path))
    (:sync, []) => :sync
    (:commit, [name]) => :commit(parse_commit_name(name))
    else => fail Mistake { reason: "{verb.name} takes {verb.operands}" }
  }
}

fn split_words(line: [u8]) -> List<Word> {
  var words = List<Word>(), rest = line.trim()
  while rest.first() is some(first) and first != '#' {
    is_quoted = first == '"'
    (bytes, end) = if is_quoted { read_quoted(rest) } else { read_bare(rest) }
    if rest.get(end) is some(next) and not next.is_space() {
      fail Mistake { reason: "a closing quote needs a space after it" }
    }

    words.push(Word { bytes, is_quoted })
    rest = rest[end..].trim_start()
  }

  words
}

// Returns the word that `text` starts with, and where it ends.
fn read_bare(text: [u8]) -> (List<u8>, Int) {
  end = text.find_where(byte => byte.is_space()) else text.size
  (copy text[..end], end)
}

// Returns what's between the quotes that `text` starts with, and where they end.
fn read_quoted(text: [u8]) -> (List<u8>, Int) {
  var bytes = List<u8>(), at = 1
  loop {
    byte = text.get(at) else fail Mistake { reason: "a quote isn't closed" }
    if byte == '"' { return (bytes, at + 1) }
    (value, size) = if byte == '\\' { read_escape(text[at + 1..]) } else { (byte, 1) }
    bytes.push(value)
    at += size
  }
}

// Takes what follows a backslash. Returns the byte that's meant, and the escape's whole size.
fn read_escape(text: [u8]) -> (u8, Int) {
  match text {
    ['n', ..] => (10, 2)
    ['r', ..] => (13, 2)
    ['t', ..] => (9, 2)
    ['\\' | '"' | '\'', ..] => (text[0], 2)
    ['x', _, _, ..] if codec.from_hex(text[1..3]) is some([byte]) => (byte, 4)
    else => fail Mistake { reason: `the escapes are \n, \r, \t, \\, \" and \xHH` }
  }
}

fn parse_path(word: Word) -> Names {
  var names = List<Text>()
  if word.bytes == ".".bytes { return names }
  for name in word.bytes.split('/') {
    if name is [] | ['.'] | ['.', '.'] or name.has(0) or name.size > max_name_bytes {
      fail Mistake { reason: "{quoted(word.bytes)} isn't a plain path inside the folder" }
    }

    names.push(system.decode_file_name(name))
  }

  names
}

fn parse_number(word: Word) -> Offset {
  if word.bytes.parse_digits(10) is some(number) and Offset.of(number) is some(offset) {
    return offset
  }

  fail Mistake { reason: "{quoted(word.bytes)} isn't a number from 0 to 2^60" }
}

fn parse_data(words: [Word]) -> List<u8> {
  count = match words {
    [_] => 1
    [_, times, number] if times.bytes == "*".bytes => parse_number(number)
    else => fail Mistake { reason: "only * COUNT can follow the data" }
  }

  pattern = parse_bytes(words[0])
  var bytes = List<u8>()
  if pattern.is_empty() { return bytes }
  if count > max_write_bytes / pattern.size {
    fail Mistake { reason: "that's more than Linux takes in one write" }
  }

  for _ in 0..count { bytes.extend(pattern) }
  bytes
}

fn parse_bytes(word: Word) -> List<u8> {
  if word.is_quoted { return word.bytes }
  if word.bytes.strip_prefix("hex:") is some(digits) and codec.from_hex(digits) is some(bytes) {
    return bytes
  }

  fail Mistake { reason: `data is written as "text" or as hex:00ff` }
}

// The check command has to be able to print the name as one word.
fn parse_commit_name(word: Word) -> Text {
  if word.bytes.is_empty() or not word.bytes.all(byte => byte is '!'..='~') {
    fail Mistake { reason: "a commit's name is one word of printable ASCII" }
  }

  word.bytes.utf8_lossy()
}

fn quoted(bytes: [u8]) -> Text { "\"{codec.escape_bytes(bytes)}\"" }

// Returns the path as a log would spell it, which is safe to print.
pub fn path_text(path: [Text]) -> Text {
  if path.is_empty() { return "." }
  bytes = system.raw_name_bytes(path.join("/"))
  is_plain = bytes.all(byte => byte is '!'..='~' and byte is not '"' | '#')
  if is_plain { bytes.utf8_lossy() } else { quoted(bytes) }
}

// Says what the operation does, and to which names.
pub fn Operation.kind(self) -> Text {
  match self {
    :create(path) => "create {path_text(path)}"
    :mkdir(path) => "mkdir {path_text(path)}"
    :write(path, _, _) => "write {path_text(path)}"
    :append(path, _) => "append {path_text(path)}"
    :truncate(path, _) => "truncate {path_text(path)}"
    :rename(from, to) => "rename {path_text(from)} {path_text(to)}"
    :link(from, to) => "link {path_text(from)} {path_text(to)}"
    :unlink(path) => "unlink {path_text(path)}"
    :rmdir(path) => "rmdir {path_text(path)}"
    :fsync(path) => "fsync {path_text(path)}"
    :sync => "sync"
    :commit(name) => "commit {name}"
  }
}

// Takes a line that has an operation.
pub fn operation_at(entries: [Entry], line: Line) -> read Operation {
  claim any entry in entries { entry.line == line and entry.operation == result }

  found = entries[entries.partition_point(entry => entry.line < line)]
  if found.line != line { panic("the line has an operation") }
  found.operation
}
