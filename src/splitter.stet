// Cuts a mail file into its messages, and pairs each with its entry.
//
// The mbox reader doesn't start a message at a From line that has a lone CR, so what it returns may
// be several. Older builds archived those as one, and then they stay one.
import sha256
import system
import extra/mbox
import ./digesting
import ./entry { Digests, Entry }
import ./from_lines { max_line_bytes }
import ./quoting
import ./snapshot { Snapshot }

// - `start` and `end`: where it's stored. The first message has any white space above it too.
// - `archived`: the digests in its entry, if it has one.
pub data Message { bytes: List<u8>, start: Size, end: Size, archived: Digests? }

// - `digests`: the message's, taken in the same way as its entry's were.
// - `is_quotable`: quoting applies to it.
pub data Examined { digests: Digests, is_quotable: Bool, from_line: FromLine }

// Where a message's From line begins in the file, and that line without its ending.
pub data FromLine { start: Size, bytes: List<u8> }

// This is the costly part of reading, so it's left to callers, who may pass over some messages.
pub fn Message.examine(self, text: Snapshot) -> Examined {
  from_line = read_from_line(text, @start)
  found = digesting.digest(@bytes, from_line.bytes, @archived, () => text.read(@start, @end))
  Examined { digests: found.digests, is_quotable: found.is_quotable, from_line }
}

// - `size`: how many of the text's bytes it reads.
// - `entries`: those of the mailbox's chain that it hasn't come to yet.
// - `head`: what the reader is given first, in place of the bytes before `at`.
// - `start`: where the next message begins.
// - `ends`: where the rest of the messages end that the reader returned as one, the last first.
pub type Splitter {
  text: read Snapshot,
  size: Size,
  entries: [Entry],
  reader: mbox.Reader,
  head: List<u8>?,
  at: Size,
  start: Size = 0,
  ends: List<Size> = [],
}

pub fn Splitter.new(text: Snapshot, size: Size, entries: [Entry]) -> Splitter {
  head = readable_head(text, size)
  Splitter { text, size, entries, reader: new_reader(), at: head?.size else 0, head }
}

pub fn Splitter.next(edit self) -> Message? {
  archived = @next_archived()
  start = @start
  if @ends.is_empty() {
    found = try @reader.next(() => @head.take() else @text.next(edit @at, @size))
    end = @reader.offset()
    may_be_several = found.bytes.has('\r') and quoting.applies_to(found.bytes)
    starts = if may_be_several { later_starts(@text, start, end) } else { [] }
    if starts.is_empty() {
      @start = end
      return Message { bytes: take found.bytes, start, end, archived }
    }

    ends = starts + [end]
    count = if archived is some(digests) { count_joined(@text, start, ends, digests) } else { 1 }
    @ends = ends[count - 1..].reversed()
  }

  @start = @ends.pop() else panic("there's an end for each message")
  read_message(@text, read_from_line(@text, start), start, @start, archived)
}

fn Splitter.next_archived(edit self) -> Digests? {
  while @entries.first() is some(entry) {
    @entries = @entries[1..]
    if entry.record is :message(digests) { return digests }
  }

  none
}

fn new_reader() -> mbox.Reader {
  var reader = mbox.Reader.new()
  reader.max_message_bytes = system.no_limit

  // A sender could choose a Content-Length that takes in later mail, and so changes their message
  // after it has been archived.
  reader.trusts_content_length = false
  reader
}

// If the file's first From line has a lone CR, returns the file as far as that line's ending, with
// spaces in place of its words.
fn readable_head(text: Snapshot, size: Size) -> List<u8>? {
  first = read_from_line(text, 0)
  line = first.bytes.trim_start()
  end = first.start + first.bytes.size
  if end > size or not line.has('\r') or not from_lines.starts_message(line) { return none }

  // A file whose lines all end in a CR alone, as on old Macs, isn't one long From line.
  is_only_line = text.read(end, min(end + max_line_bytes, text.size)).all(byte => byte == '\r')
  if is_only_line and from_lines.starts_message(line.cut('\r').0) { return none }

  concat([text.read(0, end - line.size), "From ".pad_end(line.size)])
}

// Where other messages begin in what the reader returned as one.
fn later_starts(text: Snapshot, start: Size, end: Size) -> List<Size> {
  line_start = read_from_line(text, start).start
  from_lines.find(text.read(line_start, end)).map(offset => line_start + offset)
}

// Reads these bytes as one message, whatever From lines with a CR they have.
fn read_message(
  text: Snapshot,
  from_line: FromLine,
  start: Size,
  end: Size,
  archived: Digests?,
) -> Message {
  var stored = some(concat(["From -", text.read(from_line.start + from_line.bytes.size, end)]))
  var reader = new_reader()
  found = reader.next(() => stored.take()) else panic("it begins with a From line")
  Message { bytes: take found.bytes, start, end, archived }
}

// How many of the messages with these ends were archived as one, in this entry. It's 1 unless an
// older build wrote it, and the rest came later.
fn count_joined(text: Snapshot, start: Size, ends: [Size], archived: Digests) -> Size {
  from_line = read_from_line(text, start)
  if archived.from_line != sha256.sha256(from_line.bytes) {
    // The entry may cover their quoting, which grows with each From line.
    var covered = quoting.begin_digest(from_line.bytes), done = start
    for index, end in ends {
      covered.add(quoting.of(text.read(done, end)))
      if covered.digest() == archived.from_line { return index + 1 }
      done = end
    }

    return 1
  }

  // Only a digest of the whole can tell, so the likeliest counts come first.
  for count in [1, ends.size] + List.filled_by(ends.size - 2, index => index + 2) {
    joined = read_message(text, from_line, start, ends[count - 1], archived)
    if joined.examine(text).digests == archived { return count }
  }

  1
}

// Reads the From line of the message at `start`. The mbox reader only gives the parts of it that it
// understands, and all of it has to be covered.
fn read_from_line(text: Snapshot, start: Size) -> FromLine {
  var count = max_line_bytes
  loop {
    bytes = text.read(start, min(start + count, text.size))

    // A file may begin with white space, even on that line.
    first = bytes.size - bytes.trim_start().size
    end = first + bytes[first..].find_or_end('\n')
    if end < bytes.size or start + end == text.size {
      line_start = (bytes[..first].find_last('\n') else -1) + 1
      return FromLine {
        start: start + line_start,
        bytes: bytes[line_start..end].trim_end_chars("\r"),
      }
    }

    count *= 2
  }
}
