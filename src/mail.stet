// The mbox file in a mailbox's folder. This program only reads it.
import file_details
import io
import sha256
import system
import extra/mbox
import ./canonical
import ./entry { Digests, Entry, Hash }

// - `is_last_unfinished`: the last message may still have been arriving.
// - `has_partial_from_line`: what may be the start of another's From line came after it.
pub data Mail {
  messages: List<Digests>,
  is_last_unfinished: Bool,
  has_partial_from_line: Bool = false,
}

// The longest line that mail may have, by RFC 5322, with its ending.
const max_line_bytes = 1000

// Far longer than a delivery takes. Every other mailbox of the run waits too.
const max_lock_wait = 1m

// Creates an empty file, unless there's one already.
pub fn create(folder: Path) {
  if io.exists(path(folder)) { return }
  io.save_new(path(folder), "") catch io.Error { reason: :exists, .. } {}
}

// `entries` are the mailbox's chain, which says in which form each message was archived.
pub fn read(folder: Path, entries: [Entry]) -> Mail {
  file = open(folder)

  // This waits out a delivery that holds the lock. Mail that arrives later is left for another run.
  file.lock(max_lock_wait, shared: true)
  size = file.size()
  file.unlock()

  partial = partial_from_line_size(folder, file, size)
  var input = file.reader(max_bytes: size - partial), reader = mbox.Reader.new()
  reader.max_message_bytes = system.no_limit

  // A sender could choose a Content-Length that takes in later mail, and so changes their message
  // after it has been archived.
  reader.trusts_content_length = false

  var messages = List<Digests>(), start: Size = 0, next_entry: Size = 0
  while reader.next(() => input.next()) is some(message) {
    messages.push(Digests {
      message: digest(message.bytes, next_archived(entries, edit next_entry)),
      from_line: sha256.sha256(read_from_line(file, start)),
    })

    start = reader.offset()
  }

  is_last_unfinished = not messages.is_empty() and was_in_mid_delivery(folder, file, size)
  Mail { messages, is_last_unfinished, has_partial_from_line: partial > 0 }
}

pub fn sync(folder: Path) { open(folder).sync() }

// The digest of a message's canonical form, unless it was archived in its first form.
fn digest(message: [u8], archived: Hash?) -> Hash {
  claim result == sha256.sha256(canonical.form(message))
    or (result == archived and result == sha256.sha256(canonical.first_form(message)))
  claim if archived == sha256.sha256(canonical.form(message)) { result == archived }

  // The first form is quicker and nearly always the same, and most of what's read is archived mail.
  if archived is some(expected) and sha256.sha256(canonical.first_form(message)) == expected {
    return expected
  }

  sha256.sha256(canonical.form(message))
}

// Returns the first message's digest from the entry `at` on, and moves past it.
fn next_archived(entries: [Entry], edit at: Size) -> Hash? {
  while entries.get(at) is some(entry) {
    at += 1
    if entry.record is :message(digests) { return digests.message }
  }

  none
}

// How many of the file's first `size` bytes are a From line that's still being written, or the
// empty line before one. Until that line is whole, the reader would take it for more of the message
// above, which may be archived.
fn partial_from_line_size(folder: Path, file: io.File, size: Size) -> Size {
  count = min(size, max_line_bytes)
  tail = file.read_exact(size - count, count) else fail file.error(:changed)
  line = tail[(tail.find_last('\n') else -1) + 1..]
  may_begin_message = line.size < max_line_bytes
    and ("From ".bytes.starts_with(line.first_items(5)) or line.all(byte => byte == '\r'))
  if may_begin_message and was_delivery_seen(folder, file, size) { line.size } else { 0 }
}

// Whether the file's first `size` bytes may stop in the middle of a message.
fn was_in_mid_delivery(folder: Path, file: io.File, size: Size) -> Bool {
  file.read_exact(size - 1, 1) != ['\n'] or was_delivery_seen(folder, file, size)
}

// Many programs make a lock file while they deliver. If one was at work when the size was noted,
// then either that file is still there, or the mail has grown since. So they have to be looked at
// in this order.
fn was_delivery_seen(folder: Path, file: io.File, size: Size) -> Bool {
  io.exists("{folder}/mail.mbox.lock") or file.size() != size
}

fn open(folder: Path) -> io.File { file_details.open_regular_file(path(folder)) }

fn path(folder: Path) -> Path { "{folder}/mail.mbox" }

// Returns the From line of the message at `start`, without its ending. The mbox reader only gives
// the parts of it that it understands, and all of it has to be covered.
fn read_from_line(file: io.File, start: Size) -> List<u8> {
  var lines = file.reader(at: start)
  while lines.read_until('\n') is some(line) {
    // A file may begin with white space, even on that line.
    if not line.trim().is_empty() { return line.trim_end_chars("\r") }
  }

  fail file.error(:changed)
}
