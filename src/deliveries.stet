// Keeps deliveries out of a mail file. Some take an flock on it, and others make a lock file.
import io
import tasks
import ./mail_file

// A mail file that has been replaced.
// - `copied`: how many of its bytes the new one stands for.
// - `may_have_writer`: just before that, it wasn't known that no program had it open to write.
pub data Replaced { file: io.File, copied: Size, may_have_writer: Bool }

const retry_interval = 20ms

// How long a replaced file is watched. Some programs try for a lock only once a second.
const long_watch = 2s
const short_watch = 50ms

// Calls `work` with the mail file, while holding both kinds of lock. Gives up after `wait`.
pub fn keep_out<R: Owned, E>(
  folder: Path,
  wait: Duration,
  work: fn(io.File) -> R fails E | io.Error,
) -> R {
  file = lock(folder, wait)
  outcome = work(file) catch e {
    remove_lock_file(folder) catch _ {}  // `e` is the failure to report.
    fail e
  }

  remove_lock_file(folder)
  outcome
}

// A delivery that opened the mail file before it was replaced, and doesn't look again once it has
// its lock, writes to the old one. This moves such mail to the new one, until no more comes.
pub fn forward_late_mail(folder: Path, replaced: Replaced) {
  deadline = Clock.monotonic() + mail_file.max_lock_wait
  var copied = replaced.copied
  loop {
    _ = tasks.sleep(if replaced.may_have_writer { long_watch } else { short_watch })
    if mail_file.settled_size(replaced.file) <= copied { return }

    keep_out(folder, mail_file.max_lock_wait, _ => {
      size = mail_file.settled_size(replaced.file)
      late = replaced.file.read_exact(copied, size - copied) else fail replaced.file.error(:changed)
      add_mail(folder, late)
      copied = size
    })

    if Clock.monotonic() >= deadline { fail replaced.file.error(:busy) }
  }
}

pub fn add_mail(folder: Path, text: [u8]) {
  file = io.open_to_write(mail_file.real_path(folder), create: false)
  file.add(text)
  file.sync()
}

// It holds neither lock while it waits, since a delivery may take both, in either order.
fn lock(folder: Path, wait: Duration) -> io.File {
  deadline = Clock.monotonic() + wait
  loop {
    return try_lock(folder) catch e {
      is_held = e.reason is :busy | :exists
      if not is_held or Clock.monotonic() >= deadline { fail e }
      if tasks.sleep(retry_interval) is not :woke { fail e }
      continue
    }
  }
}

// A shared flock is enough to stop a delivery, and an exclusive one would stop `verify` too.
fn try_lock(folder: Path) -> io.File {
  file = mail_file.open(folder)
  file.lock(0s, shared: true)
  make_lock_file(folder)
  file
}

pub fn make_lock_file(folder: Path) {
  _ = io.create_new(mail_file.lock_path(folder), replacing: none)
}

pub fn remove_lock_file(folder: Path) { io.remove(mail_file.lock_path(folder)) }
