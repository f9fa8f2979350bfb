// Decides whether mail is still arriving at the end of a mail file, and so what a run leaves for
// later.
//
// A delivery that holds an flock is waited for. One under a lock file can't be, so a run looks for
// signs of it both before and after it reads the messages.
import io
import system { FileTime }
import tasks
import ./from_lines { max_line_bytes }
import ./mail_file
import ./snapshot { Snapshot }

// A mail file as a run first saw it. `was_delivery_seen`: a delivery may have been at work then.
pub type View { folder: Path, pub readonly text: Snapshot, was_delivery_seen: Bool }

// - `ready_count`: how many of the file's messages are archived already, or are whole and so may
//   be.
// - `is_more_arriving`: another after those may still be arriving.
pub data Progress { ready_count: Size, is_more_arriving: Bool }

// Longer than a file's time stands still, on most disks.
const clock_tick = 20ms

// Mail that arrives later is left for another run.
pub fn View.of(folder: Path, file: io.File) -> View {
  stat = mail_file.settled_stat(file)
  was_delivery_seen = not is_at_rest(folder, file, stat)
  text = if was_delivery_seen {
    snapshot.of_changing(file, stat.size)
  } else {
    snapshot.of_still(file, stat.size)
  }

  View { folder, text, was_delivery_seen }
}

// How many of the text's bytes are to be split into messages.
pub fn View.readable_size(self) -> Size { @text.size - @partial_from_line_size() }

// Call this once those bytes have been read, and had `count` messages. `is_last_new` says that the
// last has no entry. One that has is never left for later.
pub fn View.progress(self, count: Size, is_last_new: Bool) -> Progress {
  if is_last_new and @may_stop_in_mid_message() {
    Progress { ready_count: count - 1, is_more_arriving: true }
  } else {
    Progress { ready_count: count, is_more_arriving: @partial_from_line_size() > 0 }
  }
}

// Whether no delivery was at work when `stat` was taken. If one was, then either its lock file is
// still there, or it has finished or failed since. So they have to be looked at in this order.
fn is_at_rest(folder: Path, file: io.File, stat: io.Stat) -> Bool {
  // A later delivery could bring the file back to that size. After this, it can't keep that time.
  if stat.modified > FileTime.of(Clock.now() - clock_tick) { _ = tasks.sleep(clock_tick) }

  not io.exists(mail_file.lock_path(folder)) and file.stat() == stat
}

// How many of the last bytes are a From line that's still being written, or the empty line before
// one. Until that line is whole, the reader would take it for more of the message above, which may
// be archived.
fn View.partial_from_line_size(self) -> Size {
  if not @was_delivery_seen { return 0 }

  tail = @text.read(max(@text.size - max_line_bytes, 0), @text.size)
  line = tail[(tail.find_last('\n') else -1) + 1..]
  may_begin_message = line.size < max_line_bytes
    and ("From ".bytes.starts_with(line.first_items(5)) or line.all(byte => byte == '\r'))
  if may_begin_message { line.size } else { 0 }
}

// A delivery that takes no lock shows only by the file's growth.
fn View.may_stop_in_mid_message(self) -> Bool {
  @was_delivery_seen
    or @text.read(@text.size - 1, @text.size) != ['\n']
    or io.exists(mail_file.lock_path(@folder))
    or @text.file.size() != @text.size
}
