// The file in a mailbox's folder that holds its chain, with a line for each entry.
//
// A journal is always replaced whole, so a crash or a reader never meets half of an entry, and
// anything wrong with the file can be reported as damage.
import file_details
import io
import ./chain { Break, Chain }
import ./entry { Disposal, max_line_bytes }

// A journal, as far as its first break. `chain` is none if that's on the first line.
pub data Journal { chain: Chain?, broken_by: Break? }

// Another `append` or `dispose` holds this folder's journal lock. The words are the same for both.
pub data Busy { folder: Text }

Busy is Shown {
  fn text(self) -> LogLine { "another run is appending to {@folder}" }
}

// Fails if the folder has a journal already.
pub fn create(folder: Path, chain: Chain) {
  io.save_new(path(folder), chain.entries.map(entry => entry.line()).join(""))
}

// Keeps other writers out until it's dropped. Fails with `Busy` if there's one already, since runs
// that name the same folders in different orders could wait for each other forever.
pub fn lock(folder: Path) -> io.Lock {
  {
    _ = open(folder)  // A folder that isn't a mailbox's shouldn't get a lock file.
    io.lock("{folder}/journal.lock", wait: 0s)
  } catch io.Error { reason: :busy, .. } {
    fail Busy { folder: folder.display() }
  }
}

// Refuses a named pipe, which could keep its reader waiting forever.
pub fn open(folder: Path) -> io.File { file_details.open_regular_file(path(folder)) }

// Whether the folder is known to have a newer journal than this open one. A save always adds to it.
pub fn is_replaced(folder: Path, file: io.File) -> Bool {
  (open(folder).size() != file.size()) catch _ { false }
}

// Makes the latest save durable, in case its run was stopped before it could.
pub fn sync(folder: Path) {
  io.Folder.open_to_read(folder).sync() catch e {
    // A peer may be on a read-only disk, which has nothing to sync.
    if e.reason is not :read_only | :unsupported | :invalid { fail e }
  }
}

pub fn read(file: io.File) -> Journal {
  claim if succeeds { result.chain is not none or result.broken_by is not none }

  var lines = file.reader()
  first = next_line(edit lines) else return Journal { chain: none, broken_by: :no_start }
  var chain = Chain.from_line(first) catch why { return Journal { chain: none, broken_by: why } }
  while next_line(edit lines) is some(line) {
    chain.add_line(line) catch why { return Journal { chain, broken_by: why } }
  }

  Journal { chain, broken_by: none }
}

// The disposals whose lines match their own hashes, whether they're above a break or below it.
pub fn read_disposals(file: io.File) -> List<Disposal> {
  var lines = file.reader(), found = List<Disposal>()
  while next_line(edit lines) is some(line) {
    if line.is_empty() { skip_line(edit lines) }
    if entry.parse(line)?.record is some(:dispose(disposal)) { found.push(disposal) }
  }

  found
}

pub fn save(folder: Path, chain: Chain) {
  io.save_with(path(folder), add => for entry in chain.entries { add(entry.line()) })
}

fn path(folder: Path) -> Path { "{folder}/journal" }

// Returns a line with its LF, if it has one. One that's too long to be an entry comes back empty,
// and is left unread.
fn next_line(edit lines: io.Reader) -> List<u8>? {
  start = lines.position()
  next = lines.read_until('\n', max_line_bytes) catch io.Error { reason: :too_large, .. } {
    return []
  }

  var line = try next
  if lines.position() > start + line.size { line.push('\n') }
  line
}

fn skip_line(edit lines: io.Reader) {
  while lines.fill(1) > 0 {
    if lines.buffered().find('\n') is some(size) { return lines.skip(size + 1) }
    lines.skip(lines.buffered().size)
  }
}
