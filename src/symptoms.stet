// Says how a state failed, without the details that differ from one state to the next.
import ./trials { Failure }
import ./verdict { Ending, Stage }

pub type Symptom = broke(Stage, Ending, last_words: Text) | lost_commit

pub fn symptom_of(failure: Failure) -> Symptom {
  match failure.fault {
    :lost(_) => :lost_commit
    // What a command had printed by the time that it was killed is down to chance.
    :broke(stage, :hung) => :broke(stage, :hung, "")
    :broke(stage, ending) => {
      last_line = failure.output.lines().last_where(line => not line.is_blank()) else ""
      :broke(stage, ending, without_numbers(last_line))
    }
  }
}

// Puts # for each word that has a digit in it, such as an offset, an address or a segment's name.
pub fn without_numbers(text: Str) -> Text {
  var masked = List<u8>()
  for run in text.bytes.chunks_by(byte => byte.is_letter() or byte.is_digit()) {
    if run.any(byte => byte.is_digit()) { masked.push('#') } else { masked.extend(run) }
  }

  masked.utf8_lossy()
}

expect without_numbers("bad record 12 at 0x1f in seg07.log") == "bad record # at # in #.log"
expect without_numbers("café: ") == "café: "
