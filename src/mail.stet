// Reads the messages in a mail file.
import io
import extra/mbox
import ./arrival { Progress, View }
import ./entry { Digests, Entry, Number }
import ./mail_file
import ./placeholder
import ./snapshot
import ./splitter { Splitter }

// - `messages`: all that the file has, even a last one that's still arriving.
// - `quotable`: the indexes of the messages that quoting applies to.
// - `from_lines`: each message's, if they were asked for.
pub data Mail {
  messages: List<Digests>,
  quotable: Set<Size> = Set(),
  from_lines: List<List<u8>> = [],
  progress: Progress,
}

// A message to erase, and where it is in the file: from the start of its From line to the start of
// the next one.
pub data Span { number: Number, reason: Str, start: Size, end: Size }

// How often the file is read before it's given up on, if mail is taken back each time.
const max_reads = 20

// `entries` are the mailbox's chain, which says how each message was archived.
pub fn read(source: mail_file.Source, entries: [Entry], keeps_from_lines: Bool = false) -> Mail {
  file = source.opened.file_or_fail()
  for _ in 0..max_reads {
    view = View.of(source.folder, file)
    found = read_view(view, entries, keeps_from_lines) catch e {
      if view.text.is_stale() { continue }
      fail e
    }

    if not view.text.is_stale() { return found }
  }

  fail file.error(:changed)
}

fn read_view(view: View, entries: [Entry], keeps_from_lines: Bool) -> Mail {
  var unread = Splitter.new(view.text, view.readable_size(), entries), is_last_new = false
  var messages = List<Digests>(), quotable = Set<Size>(), from_lines = List<List<u8>>()
  while unread.next() is some(message) {
    found = message.examine(view.text)
    if found.is_quotable { quotable.add(messages.size) }
    messages.push(found.digests)
    if keeps_from_lines { from_lines.push(found.from_line.bytes) }
    is_last_new = message.archived is none
  }

  progress = view.progress(messages.size, is_last_new)
  Mail { messages, quotable, from_lines, progress }
}

// Finds the archived messages that have a reason here, other than any that are erased already. It
// checks each against its entry again, so that no other mail is erased if the file has changed
// since it was read. Deliveries have to be kept out.
pub fn find(file: io.File, entries: [Entry], reasons: Map<Number, Str>) -> List<Span> {
  claim if succeeds {
    every span in result { reasons.get(span.number) == span.reason }
  }

  text = snapshot.of_still(file, file.size())
  var unread = Splitter.new(text, text.size, entries), spans = List<Span>()
  for number in 1..=(reasons.keys().max() else 0) {
    next = unread.next() catch e {
      match e {
        io.Error(error) => fail error
        mbox.FormatError(_) => none
        mbox.TooLargeError(_) => panic("messages are read without a limit")
      }
    }

    message = next else fail file.error(:changed)
    reason = reasons.get(number) else continue

    found = message.examine(text)
    if placeholder.matches(found.digests, number, reason) { continue }
    if found.digests != message.archived { fail file.error(:changed) }
    spans.push(Span { number, reason, start: found.from_line.start, end: message.end })
  }

  spans
}
