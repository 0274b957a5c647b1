// A slow, plain version of the persistence rules, written from README.md. It compares each pair of
// disk updates and tries every subset, and it calls none of the code that it checks.
import random
import ./cases
import ./explorer { Exploration }
import ./findings { Findings }
import ./helpers { sketch, visible }
import ./history { History }
import ./log
import ./rules { Rule }
import ./runner { Outcome }
import ./search { Search }
import ./translate
import ./tree { Node, Slot }
import ./trials { Budget }
import ./verdict

const sector = 2
const max_updates = 9

table Place | path: Str {
  f         | "f"
  g         | "g"
  d         | "d"
  e         | "e"
  d_f       | "d/f"
  d_e       | "d/e"
  e_d       | "e/d"
}

type Position = Int where 0 <= it <= 6
type Length = Int where 1 <= it <= 3

type Step =
  | create(Place)
  | mkdir(Place)
  | write(Place, Position, Length)
  | truncate(Place, Position)
  | rename(Place, Place)
  | link(Place, Place)
  | remove(Place)
  | fsync(Place?)
  | sync
  | commit

type Name = (Int, Text)  // A folder's number, and a name in it.

data Update {
  line: Int = 0,
  file: Int = -1,
  at: Int = 0,
  bytes: List<u8> = [],
  size: Int? = none,
  size_before: Int = 0,
  is_shrink: Bool = false,
  names: List<(Name, Int?)> = [],  // What each name leads to afterward.
  renamed: Int = -1,
  removed_folder: Int = -1,
  way_there: List<Name> = [],  // For a move to another folder, the names that lead to that.
}

// With no node, it's a sync.
data Flush { line: Int, node: Int?, path: List<Name> }

data Disk { names: Map<Name, Int>, bytes: Map<Int, List<u8>>, sizes: Map<Int, Int> }

// Node 0 is the top folder, and a node is a folder unless it has a size.
fn first_disk() -> Disk {
  Disk {
    names: Map.of_pairs([((0, "f"), 1), ((0, "d"), 2)]),
    bytes: Map.of_pairs([(1, copy "old".bytes)]),
    sizes: Map.of_pairs([(1, 3)]),
  }
}

fn Disk.apply(edit self, update: Update) {
  for (name, target) in update.names {
    if target is some(node) { @names[name] = node } else { _ = @names.swap_remove(name) }
  }

  edit bytes = @bytes.get_or_insert(update.file, [])
  bytes.grow_to(update.at + update.bytes.size, 0)
  for i, byte in update.bytes { bytes[update.at + i] = byte }
  if update.size is some(size) {
    if update.is_shrink { bytes.truncate(size) }
    @sizes[update.file] = size
  }
}

fn Disk.sketch(self) -> Text {
  var parts = List<Text>(), seen = Map<Int, Text>(), folders: List<(Text, Int)> = [("", 0)]
  while not folders.is_empty() {
    (prefix, folder) = folders.remove(0)
    for entry in @names.entry_list().filter(e => e.key.0 == folder).sorted_by(e => e.key.1) {
      (path, node) = ("{prefix}{entry.key.1}", entry.value)
      if seen.get(node) is some(first) {
        parts.push("{path}->{first}")
        continue
      }

      seen[node] = path
      if @sizes.get(node) is some(size) {
        parts.push("{path}={visible(List.filled_by(size, i => @bytes.get(node)?.get(i) else 0))}")
      } else {
        parts.push("{path}/")
        folders.push(("{path}/", node))
      }
    }
  }

  parts.join(" ")
}

// Returns the names along a path, or none if its last name isn't in a folder that exists.
fn Disk.way_to(self, place: Place) -> List<Name>? {
  (first, rest) = place.path.cut('/')
  second = rest else return [(0, first)]
  folder = try @names.get((0, first))
  if @sizes.has(folder) { none } else { [(0, first), (folder, second)] }
}

fn Disk.name(self, place: Place) -> Name? { (try @way_to(place)).last() }
fn Disk.node(self, place: Place) -> Int? { @names.get(try @name(place)) }

fn Disk.is_empty_folder(self, node: Int) -> Bool {
  not @sizes.has(node) and @names.all((name, _) => name.0 != node)
}

type Model {
  rules: Set<Rule>,
  start: Disk = first_disk(),
  now: Disk = first_disk(),
  lines: List<Text> = [],
  updates: List<Update> = [],
  flushes: List<Flush> = [],
  commit_lines: List<Int> = [],  // Each is named c and its line.
}

fn Model.add(edit self, update: Update) {
  size_before = @now.sizes.get(update.file) else 0
  @now.apply(update)
  @updates.push(Update { ..update, line: @lines.size + 1, size_before })
}

// Returns the step's line, or none if it would fail.
fn Model.perform(edit self, step: Step) -> Text? {
  line = @lines.size + 1
  match step {
    :create(place) | :mkdir(place) => {
      if @now.node(place) is not none { return none }
      @add(Update { names: [(try @now.name(place), 10 + line)] })
      if step is :mkdir(_) { return "mkdir {place.path}" }
      @start.sizes[10 + line] = 0
      @now.sizes[10 + line] = 0
      "create {place.path}"
    }
    :write(place, at, length) => {
      file = try @now.node(place)
      if not @now.sizes.has(file) { return none }
      bytes = List.filled(length, u8(65 + line % 26))
      @write(file, at, bytes)
      "write {place.path} {at} \"{bytes.utf8_lossy()}\""
    }
    :truncate(place, size) => {
      file = try @now.node(place)
      had = try @now.sizes.get(file)
      if size != had { @add(Update { file, size, is_shrink: size < had }) }
      "truncate {place.path} {size}"
    }
    :rename(from, to) => if @rename(from, to) is some(true) {
      "rename {from.path} {to.path}"
    } else {
      none
    }
    :link(from, to) => {
      file = try @now.node(from)
      if not @now.sizes.has(file) or @now.node(to) is not none { return none }
      @add(Update { names: [(try @now.name(to), file)] })
      "link {from.path} {to.path}"
    }
    :remove(place) => {
      node = try @now.node(place)
      is_file = @now.sizes.has(node)
      if not is_file and not @now.is_empty_folder(node) { return none }
      @add(Update { names: [(try @now.name(place), none)], removed_folder: node })
      if is_file { "unlink {place.path}" } else { "rmdir {place.path}" }
    }
    :fsync(some(place)) => {
      @flushes.push(Flush { line, node: try @now.node(place), path: try @now.way_to(place) })
      "fsync {place.path}"
    }
    :fsync(none) => {
      @flushes.push(Flush { line, node: 0, path: [] })
      "fsync ."
    }
    :sync => {
      @flushes.push(Flush { line, node: none, path: [] })
      "sync"
    }
    :commit => {
      @commit_lines.push(line)
      "commit c{line}"
    }
  }
}

fn Model.write(edit self, file: Int, start: Int, bytes: [u8]) {
  end = start + bytes.size
  is_longer = end > (@now.sizes.get(file) else 0)
  if @rules.has(:atomic_write) {
    return @add(Update { file, at: start, bytes, size: if is_longer { end } else { none } })
  }

  var at = start
  for stop in start + 1..=end {
    if stop % sector != 0 and stop != end { continue }
    @add(Update { file, at, bytes: bytes[at - start..stop - start] })
    if stop > (@now.sizes.get(file) else 0) { @add(Update { file, size: stop }) }
    at = stop
  }
}

fn Model.rename(edit self, from: Place, to: Place) -> Bool? {
  (node, source, target) = (try @now.node(from), try @now.name(from), try @now.name(to))
  (is_file, replaced) = (@now.sizes.has(node), @now.node(to) else -1)
  if replaced == node { return true }
  fits = replaced == -1
    or if is_file { @now.sizes.has(replaced) } else { @now.is_empty_folder(replaced) }
  if not fits or target.0 == node { return false }

  if is_file and not @rules.has(:atomic_rename) {
    @add(Update { names: [(target, node)], renamed: node })
    @add(Update { names: [(source, none)] })
    return true
  }

  way_there = if source.0 == target.0 { [] } else { (try @now.way_to(to)).filter(n => n != target) }
  names: List<(Name, Int?)> = [(target, node), (source, none)]
  @add(Update { names, renamed: node, removed_folder: replaced, way_there })
  true
}

fn Update.has_sector(self, number: Int) -> Bool {
  not @bytes.is_empty() and @at / sector <= number <= (@at + @bytes.size - 1) / sector
}

fn Update.changes_any(self, names: [Name]) -> Bool { @names.any(((name, _)) => names.has(name)) }
fn Update.is_in(self, folder: Int) -> Bool { @names.any(((name, _)) => name.0 == folder) }

fn Model.renames_folder(self, u: Update) -> Bool {
  u.renamed != -1 and not @now.sizes.has(u.renamed)
}

// Whether the later update can only be on the disk if the earlier one is.
fn Model.is_ordered(self, earlier: Update, later: Update) -> Bool {
  if @rules.has(:in_order) { return true }
  if earlier.file != -1 and earlier.file == later.file {
    for number in 0..8 {
      was_cut = earlier.is_shrink and (earlier.size else 0) < (number + 1) * sector
      if later.has_sector(number) and (earlier.has_sector(number) or was_cut) { return true }
    }

    shows_it =
      earlier.line == later.line and earlier.at + earlier.bytes.size == (later.size else -1)
    makes_room = earlier.size is not none and earlier.size_before < later.at + later.bytes.size
    return (earlier.size is not none and later.size is not none)
      or (@rules.has(:atomic_write) and makes_room)
      or (@rules.has(:safe_append) and shows_it)
  }

  if earlier.file != -1 {
    return @rules.has(:data_before_rename) and earlier.file == later.renamed
  }

  earlier.changes_any(later.names.map(pair => pair.0) + later.way_there)
    or earlier.is_in(later.removed_folder)
    or (@renames_folder(earlier) and @renames_folder(later))
    or (@rules.has(:ordered_names) and later.file == -1)
}

fn Model.is_flushed(self, update: Update, moment: Int) -> Bool {
  @flushes.any(flush => {
    if not (update.line < flush.line <= moment) { return false }
    node = flush.node else return true
    update.file == node
      or update.is_in(node)
      or (@rules.has(:fsync_keeps_name) and update.changes_any(flush.path))
  })
}

// Returns each moment and state that go together.
fn Model.outcomes(self) -> Set<(Int, Text)> {
  var outcomes = Set<(Int, Text)>()
  count = @updates.size
  needed = List.filled_by(count, later => {
    List
      .filled_by(later, i => if @is_ordered(@updates[i], @updates[later]) { 1 << i } else { 0 })
      .sum()
  })

  for bits in 0..1 << count {
    kept = List.filled_by(count, i => ((bits >> i) & 1) == 1)
    if any i in 0..count { kept[i] and (bits & needed[i]) != needed[i] } { continue }
    var disk = copy @start
    for i, update in @updates {
      if kept[i] { disk.apply(update) }
    }

    state = disk.sketch()
    for moment in 0..=@lines.size {
      is_possible = every i, update in @updates {
        if kept[i] { update.line <= moment } else { not @is_flushed(update, moment) }
      }

      if is_possible { outcomes.add((moment, state)) }
    }
  }

  outcomes
}

fn Model.of(steps: [Step], chosen: [Rule]) -> Model {
  var model = Model { rules: Set.of(chosen) }
  for step in steps {
    var longer = copy model
    line = longer.perform(step) else continue
    longer.lines.push(line)
    if longer.updates.size <= max_updates { model = longer }
  }

  model
}

// From here on, the real code is set beside the model.
fn Model.entries(self) -> List<log.Entry> { log.parse(@lines.join("\n")) }

fn Model.real_history(self) -> History {
  var start = helpers.tree_of([("f", "old")])
  folder = start.add(Node { mode: 0o755, body: :folder(Map()) })
  start.apply(:bind(Slot { folder: tree.top, name: "d" }, folder))
  translate.history_of(start, @entries(), rules.Rules { chosen: @rules, sector_size: sector })
}

fn explored(history: History) -> Set<(Int, Text)> {
  var search = Search(history), outcomes = Set<(Int, Text)>()
  while search.next(history) is some(cut) {
    state = sketch(history.state_after(cut))
    for moment in cut.moment..=history.last_moment(cut) { outcomes.add((moment, state)) }
  }

  outcomes
}

fn compare(steps: [Step], chosen: [Rule]) {
  model = Model.of(steps, chosen)
  (found, expected) = (explored(model.real_history()), model.outcomes())
  expect (model.lines, found.keys().sorted()) == (model.lines, expected.keys().sorted())
}

test "the states at each moment are just those that the rules allow" (
  steps: List<Step>,
  chosen: List<Rule>,
) {
  compare(steps, chosen.first_items(3))
}

// Most generated steps would fail, so this draws many more of them.
fn busy_steps(edit rng: random.Rng) -> List<Step> {
  var steps = List<Step>()
  for _ in 0..30 {
    (one, other) = (Place.all[rng.below(Place.all.size)], Place.all[rng.below(Place.all.size)])
    steps.push(match rng.below(12) {
      0 => :create(one)
      1 => :mkdir(one)
      2 | 3 | 4 => :write(one, rng.below(7), 1 + rng.below(3))
      5 => :truncate(one, rng.below(7))
      6 | 7 => :rename(one, other)
      8 => :link(one, other)
      9 => :remove(one)
      else => :fsync(if other == :e_d { none } else { one })
    })
  }

  steps
}

test "the same goes for busy logs" (seed: u64, chosen: List<Rule>) {
  var rng = random.new(seed)
  compare(busy_steps(edit rng), chosen.first_items(2))
}

// Explores with a store that exits happily, but has lost one line's commit in each of `damaged`.
fn Model.explore_losing(self, lost_line: Int, damaged: Set<Text>) -> Exploration {
  history = @real_history()
  explorer.explore(history, @entries(), Budget { jobs: 3, max_cuts: 100_000 }, (state, _) => {
    is_damaged = damaged.has(sketch(state))
    var findings = Findings(history.commits)
    for line in @commit_lines {
      if line != lost_line or not is_damaged { findings.add("has c{line}\n") }
    }

    Outcome { fault: verdict.judge(:exited(0), :exited(0), history.commits, findings.finish()) }
  })
}

test "a missing commit fails just the states that can be left once it's acknowledged" (
  seed: u64,
  chosen: List<Rule>,
) {
  var rng = random.new(seed), steps = busy_steps(edit rng)
  for _ in 0..3 { steps.insert(rng.below(steps.size + 1), :commit) }
  model = Model.of(steps, chosen.first_items(2))
  outcomes = model.outcomes()
  line = model.commit_lines[rng.below(3)]
  too_late = Set.of(outcomes.filter(((moment, _)) => moment >= line).map(pair => pair.1))
  in_time = Set.of(outcomes.map(pair => pair.1)).difference(too_late)

  harmless = model.explore_losing(line, in_time)
  expect harmless.coverage == :complete and harmless.groups.is_empty()

  victim = too_late.keys()[rng.below(too_late.size)]
  harmful = model.explore_losing(line, Set.of([victim]))
  expect not harmful.groups.is_empty()
  history = model.real_history()
  for group in harmful.groups {
    cut = cases.parse(group.example.case.text()).cut(history)
    expect group.example.fault is :lost(commit) and commit.name == "c{line}"
    expect sketch(history.state_after(cut)) == victim
    expect cut.moment >= line and outcomes.has((cut.moment, victim))
  }
}
