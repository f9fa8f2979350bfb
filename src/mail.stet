// Reads the messages in a mail file.
import io
import extra/mbox
import ./entry { Digests, Entry, Number }
import ./placeholder
import ./snapshot { Snapshot }
import ./splitter { Splitter }
import ./from_lines { max_line_bytes }
import ./mail_file

// - `quotable`: the indexes of the messages that quoting applies to.
// - `from_lines`: each message's, if they were asked for.
// - `is_last_unfinished`: the last message may still have been arriving.
// - `has_partial_from_line`: what may be the start of another's From line came after it.
pub data Mail {
  messages: List<Digests>,
  quotable: Set<Size> = Set(),
  from_lines: List<List<u8>> = [],
  is_last_unfinished: Bool,
  has_partial_from_line: Bool = false,
}

// A message to erase, and where it is in the file: from the start of its From line to the start of
// the next one.
pub data Span { number: Number, reason: Str, start: Size, end: Size }

// How often the file is read before it's given up on, if mail is taken back each time.
const max_reads = 20

// `entries` are the mailbox's chain, which says how each message was archived.
pub fn read(source: mail_file.Source, entries: [Entry], keeps_from_lines: Bool = false) -> Mail {
  file = source.opened.file_or_fail()
  for _ in 0..max_reads {
    text = snapshot.of(source.folder, file)
    found = read_snapshot(source.folder, text, entries, keeps_from_lines) catch e {
      if text.is_stale() { continue }
      fail e
    }

    if not text.is_stale() { return found }
  }

  fail file.error(:changed)
}

fn read_snapshot(folder: Path, text: Snapshot, entries: [Entry], keeps_from_lines: Bool) -> Mail {
  partial = partial_from_line_size(text)
  var unread = Splitter.new(text, text.size - partial, entries)
  var messages = List<Digests>(), quotable = Set<Size>(), kept_lines = List<List<u8>>()
  while unread.next() is some(message) {
    found = message.examine(text)
    if found.is_quotable { quotable.add(messages.size) }
    messages.push(found.digests)
    if keeps_from_lines { kept_lines.push(found.from_line) }
  }

  is_last_unfinished = not messages.is_empty() and was_in_mid_delivery(folder, text)
  Mail {
    messages,
    quotable,
    from_lines: kept_lines,
    is_last_unfinished,
    has_partial_from_line: partial > 0,
  }
}

// Finds the archived messages that have a reason here, other than any that are erased already. It
// checks each against its entry again, so that no other mail is erased if the file has changed
// since it was read.
pub fn find(file: io.File, entries: [Entry], reasons: Map<Number, Str>) -> List<Span> {
  claim if succeeds {
    every span in result { reasons.get(span.number) == span.reason }
  }

  text = snapshot.of_locked(file)
  var unread = Splitter.new(text, text.size, entries), spans = List<Span>()
  for number in 1..=(reasons.keys().max() else 0) {
    next = unread.next() catch e {
      match e {
        io.Error(error) => fail error
        mbox.FormatError(_) => none
        mbox.TooLargeError(_) => panic("messages are read without a limit")
      }
    }

    message = next else fail file.error(:changed)
    reason = reasons.get(number) else continue

    found = message.examine(text)
    if placeholder.matches(found.digests, number, reason) { continue }
    if found.digests != message.archived { fail file.error(:changed) }
    spans.push(Span { number, reason, start: found.from_line_start, end: message.end })
  }

  spans
}

// How many of the last bytes are a From line that's still being written, or the empty line before
// one. Until that line is whole, the reader would take it for more of the message above, which may
// be archived.
fn partial_from_line_size(text: Snapshot) -> Size {
  if not text.was_delivery_seen { return 0 }

  tail = text.read(max(text.size - max_line_bytes, 0), text.size)
  line = tail[(tail.find_last('\n') else -1) + 1..]
  may_begin_message = line.size < max_line_bytes
    and ("From ".bytes.starts_with(line.first_items(5)) or line.all(byte => byte == '\r'))
  if may_begin_message { line.size } else { 0 }
}

// Whether the snapshot may stop in the middle of a message. A delivery that takes no lock shows
// only by the file's growth.
fn was_in_mid_delivery(folder: Path, text: Snapshot) -> Bool {
  text.was_delivery_seen
    or text.read(text.size - 1, text.size) != ['\n']
    or io.exists(mail_file.lock_path(folder))
    or text.file.size() != text.size
}
