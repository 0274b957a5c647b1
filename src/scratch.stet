// The folder that states are built in, which has to go again whatever the commands do to it.
import file_details
import io
import system
import tasks

const private_mode = 0o700

// Calls `work` with a new folder, and then removes it. `io.with_temp_folder` wouldn't do, since it
// gives up on a locked folder, and on any folder five seconds after a signal.
pub fn with_folder<T: Owned, E>(work: fn(Path) -> T fails E | io.Error) -> T fails E | io.Error {
  claim after file_details.make_folder(made, _, _) returned _ { remove(folder: made) called }

  top: Path = "{io.temp_folder()}/powercut-{Random.below(Int.max_value())}"
  file_details.make_folder(top, private_mode, durable: false)
  result = work(top) catch e {
    remove_or_warn(top)
    fail e
  }

  remove_or_warn(top)
  result
}

// What the work found, or failed with, matters more than this.
fn remove_or_warn(top: Path) {
  remove(top) catch e {
    Log.line("powercut: couldn't remove the scratch folder: {e}")
  }
}

// Returns where the test with this number works.
pub fn place(top: Path, number: Int) -> Path { "{top}/{number}" }

pub fn remove_place(top: Path, number: Int) {
  remove(place(top, number)) catch io.Error { reason: :denied, .. } {
    tasks.uncanceled(forever, () => file_details.chmod(top, private_mode))
    remove(place(top, number))
  }
}

// Removes a folder, even after a cancel. A state's folders may be read-only, and a command may have
// locked any of them.
pub fn remove(folder: Path) {
  tasks.uncanceled(forever, () => {
    io.remove_tree(folder, durable: false) catch io.Error { reason: :denied, .. } {
      unlock(folder)
      io.remove_tree(folder, durable: false)
    }
  })
}

fn unlock(folder: Path) {
  // Something that a command put in the folder's place may lead to the user's own files.
  if io.stat_no_follow(folder)?.kind != :folder { return }
  file_details.chmod(folder, private_mode)
  opened = io.Folder.open_to_edit(folder)
  _ = opened.walk(enter: below => {
    file_details.set_metadata(opened, below, mode: private_mode)
    true
  })
}
