// Writes and truncations.
part of translate

// Some changes to one file's size, each with the smaller of its sizes before and after. Those rise,
// since a change is forgotten once a later one goes as low.
type Resizes { lows: List<(Offset, ChangeId)> = [] }

fn Resizes.add(edit self, low: Offset, id: ChangeId) {
  @lows.truncate(@lows.partition_point(((size, _)) => size < low))
  @lows.push((low, id))
}

fn Resizes.latest_below(self, limit: Int) -> ChangeId? {
  count = @lows.partition_point(((size, _)) => size < limit)
  if count == 0 { none } else { @lows[count - 1].1 }
}

// Call this before the live file gets its new size.
fn Translator.note_resize(edit self, file: NodeId, size: Offset, id: ChangeId) {
  old_size = @size_of(file)
  edit resizes = if size < old_size { @shrinks } else { @growths }
  resizes.get_or_insert(file, Resizes {}).add(min(size, old_size), id)
}

fn Translator.file_at(self, path: [Text]) -> NodeId {
  node = @node_at(path)
  if @live.nodes[node].body is not :file(_) { fail mistake(path, "isn't a regular file") }
  node
}

fn Translator.size_of(self, file: NodeId) -> Offset { @live.contents_of(file).size }

fn Translator.write(edit self, file: NodeId, offset: Offset, bytes: [u8]) {
  if bytes.size > log.max_offset - offset {
    fail Mistake { reason: "the file would have more than 2^60 bytes" }
  }

  if bytes.is_empty() { return }
  if @rules.has(:atomic_write) { return @write_whole(file, offset, bytes) }

  var done = 0
  while done < bytes.size {
    at = offset + done
    count = min(@rules.sector_size - at % @rules.sector_size, bytes.size - done)
    @write_in_sector(file, at, bytes[done..done + count])
    done += count
  }
}

// Records the bytes, and the size that shows them, as one change.
fn Translator.write_whole(edit self, file: NodeId, offset: Offset, bytes: [u8]) {
  end = offset + bytes.size
  var edits: List<Edit> = [:write(file, offset, bytes)], queues = @sectors(file, offset, end)
  var needs = @shrinks_under(file, end)
  if end > @size_of(file) {
    edits.push(:resize(file, end))
    queues.push(:size(file))
  } else if @growths.get(file)?.latest_below(end) is some(made_room) {
    needs.push(made_room)  // Without it, the file would end before the write does.
  }

  _ = @add_change(edits, queues, needs)
}

fn Translator.write_in_sector(edit self, file: NodeId, offset: Offset, bytes: [u8]) {
  end = offset + bytes.size
  size = @size_of(file)
  is_safe = @rules.has(:safe_append) or @rules.has(:in_order)

  // A sector that's all past the end can't be seen until the file grows. So keeping it without the
  // size would give no new state, and tying the two spares the search all those repeats.
  is_past_end = offset - offset % @rules.sector_size >= size
  if is_past_end and is_safe { return @write_whole(file, offset, bytes) }

  var needs = @shrinks_under(file, end)
  if is_past_end { needs.push(@add_change([:resize(file, end)], [:size(file)])) }
  written = @add_change([:write(file, offset, bytes)], @sectors(file, offset, end), needs)
  if end > @size_of(file) {
    _ = @add_change([:resize(file, end)], [:size(file)], if is_safe { [written] } else { [] })
  }
}

// A sector goes to the disk with all that has been written to it, whatever the rules.
fn Translator.sectors(self, file: NodeId, offset: Offset, end: Offset) -> List<Queue> {
  first = offset / @rules.sector_size
  List.filled_by(end.ceil_div(@rules.sector_size) - first, i => Queue.sector(file, first + i))
}

// What's written to a sector that was cut off can't show in the file as it was before the cut. The
// latest such shrink is enough, since it needs the earlier ones.
fn Translator.shrinks_under(self, file: NodeId, end: Offset) -> List<ChangeId> {
  shrinks = @shrinks.get(file) else return []
  sector_end = end.round_up(@rules.sector_size)
  [shrinks.latest_below(sector_end) else return []]
}

fn Translator.truncate(edit self, file: NodeId, size: Offset) {
  if size != @size_of(file) { _ = @add_change([:resize(file, size)], [:size(file)]) }
}
