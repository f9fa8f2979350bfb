// Keeps deliveries out of a mail file. Some take an flock on it, and others make a lock file.
import io
import tasks
import ./mail

const retry_interval = 20ms

// Calls `work` with the mail file, while holding both kinds of lock. Gives up after `wait`.
pub fn keep_out<R: Owned, E>(
  folder: Path,
  wait: Duration,
  work: fn(io.File) -> R fails E | io.Error,
) -> R {
  file = lock(folder, wait)
  outcome = work(file) catch e {
    remove_lock_file(folder) catch _ {}  // `e` is the failure to report.
    fail e
  }

  remove_lock_file(folder)
  outcome
}

// It holds neither lock while it waits, since a delivery may take both, in either order.
fn lock(folder: Path, wait: Duration) -> io.File {
  deadline = Clock.monotonic() + wait
  loop {
    return try_lock(folder) catch e {
      is_held = e.reason is :busy | :exists
      if not is_held or Clock.monotonic() >= deadline { fail e }
      if tasks.sleep(retry_interval) is not :woke { fail e }
      continue
    }
  }
}

// A shared flock is enough to stop a delivery, and an exclusive one would stop `verify` too.
fn try_lock(folder: Path) -> io.File {
  file = mail.open(folder)
  file.lock(0s, shared: true)
  make_lock_file(folder)
  file
}

pub fn make_lock_file(folder: Path) { _ = io.create_new(mail.lock_path(folder), replacing: none) }

pub fn remove_lock_file(folder: Path) { io.remove(mail.lock_path(folder)) }
