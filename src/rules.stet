// The promises that the user can choose for the disk to make.

pub table Rule       | word: Str            | promise: Str {
  atomic_write       | "atomic-write"       | "a write is never torn"
  atomic_rename      | "atomic-rename"      | "a renamed file never has both names or neither"
  safe_append        | "safe-append"        | "a write's data is on the disk before the file grows to show it"
  ordered_names      | "ordered-names"      | "changes to names reach the disk in order"
  data_before_rename | "data-before-rename" | "a file's data is on the disk before its rename"
  fsync_keeps_name   | "fsync-keeps-name"   | "fsync also makes each name in its path durable"
  in_order           | "in-order"           | "everything reaches the disk in order, and data before size"
}

pub type Preset = weakest | posix | journaled | sequential

pub fn Preset.rules(self) -> List<Rule> {
  match self {
    :weakest => []
    :posix => [:atomic_rename]
    :journaled => [
      :atomic_rename,
      :safe_append,
      :ordered_names,
      :data_before_rename,
      :fsync_keeps_name,
    ]
    :sequential => Rule.all.filter(rule => rule != :atomic_write)
  }
}

// A write tears at multiples of this many bytes.
pub type SectorSize = Int where 1 <= it <= 1 << 30

pub data Rules { chosen: Set<Rule>, sector_size: SectorSize }

pub data UnknownRule { word: Text }

// Reads a list such as "journaled,no-safe-append", from left to right.
pub fn parse(list: Str, sector_size: SectorSize) -> Rules {
  var chosen = Set<Rule>()
  for word in list.split(',') {
    if Preset.from_name(word) is some(preset) {
      chosen.extend(preset.rules())
      continue
    }

    rule = Rule.all.first_where(each_rule => each_rule.word == word.trim_prefix("no-"))
      else fail UnknownRule { word }
    if word.starts_with("no-") { chosen.swap_remove(rule) } else { chosen.add(rule) }
  }

  Rules { chosen, sector_size }
}

pub fn Rules.has(self, rule: Rule) -> Bool { @chosen.has(rule) }

// Returns a list that `parse` reads as these rules.
pub fn Rules.list(self) -> Text {
  if Preset.all.first_where(preset => Set.of(preset.rules()) == @chosen) is some(same) {
    return same.name
  }

  Rule.all.filter(rule => @has(rule)).map(rule => rule.word).join(",")
}

pub fn help() -> Text {
  var text = "Rules, each of which can also be turned off, as in journaled,no-safe-append:\n"
  for rule in Rule.all { text.add("  {rule.word.pad_end(20)}{rule.promise}\n") }
  text.add("\nPresets:\n")
  for preset in Preset.all {
    words = preset.rules().map(rule => rule.word).join(", ")
    text.add("  {preset.name.pad_end(12)}{if words.is_empty() { "no rules" } else { words }}\n")
  }

  text
}
