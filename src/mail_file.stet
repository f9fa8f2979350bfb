// Where a mailbox's mbox file is, how it's opened, and the locks that deliveries take on it.
import file_details
import io
import ./opened { Opened }

// Far longer than a delivery takes. Every other mailbox of the run waits too.
pub const max_lock_wait = 1m

// A folder's mail file as it was opened, which a later `dispose` doesn't change, or why it couldn't
// be.
pub type Source { pub readonly folder: Path, pub readonly opened: Opened }

pub fn Source.open(folder: Path) -> Source {
  Source { folder, opened: Opened.file(open(folder)) catch e { Opened.failed(e) } }
}

// Creates an empty file, unless there's one already.
pub fn create(folder: Path) {
  if io.exists(path(folder)) { return }
  io.save_new(path(folder), "") catch io.Error { reason: :exists, .. } {}
}

pub fn open(folder: Path) -> io.File { file_details.open_regular_file(path(folder)) }

pub fn sync(folder: Path) { open(folder).sync() }

// The file's size and time, once any delivery that holds its flock has finished.
pub fn settled_stat(file: io.File) -> io.Stat {
  file.lock(max_lock_wait, shared: true)
  stat = file.stat()
  file.unlock()
  stat
}

pub fn settled_size(file: io.File) -> Size { settled_stat(file).size }

// The file itself, if its name is a symbolic link. Replacing the link would leave the old mail.
pub fn real_path(folder: Path) -> Path { file_details.resolve_inside(folder, "mail.mbox", :follow) }

pub fn lock_path(folder: Path) -> Path { "{folder}/mail.mbox.lock" }

fn path(folder: Path) -> Path { "{folder}/mail.mbox" }
