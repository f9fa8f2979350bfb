// Follows a mime.Reader's events to tell how many multiparts it's inside, which it doesn't say.
// mime.parse does, but its tree can take 80 times a hostile message's size.
//
// Careful: this has to take just the same lines for boundaries as the reader does. If it counts too
// many levels, forms change, and if it counts too few, a sender can get past the limit on them.
import system
import extra/mime

// The most that the reader allows after a boundary, in spaces and a line ending.
const max_padding_bytes = 1000

// A multipart's header, or the offset of a line that may be a boundary.
type Event = multipart(header: List<u8>) | line(start: Size)

// - `boundaries`: those of the open multiparts, from the outermost in.
// - `unopened`: one inside them all, whose first boundary line hasn't come yet.
// - `waiting`: the events since the depth was last needed, which for most mail it never is.
pub type Nesting {
  boundaries: List<List<u8>> = [],
  unopened: Probe? = none,
  waiting: List<Event> = [],
}

pub fn Nesting.new() -> Nesting { Nesting {} }

pub fn Nesting.note_multipart(edit self, header: [u8]) { @waiting.push(:multipart(header)) }

// Notes an `other` event, whose bytes are at `start` in the message.
pub fn Nesting.note_other(edit self, bytes: [u8], start: Size) {
  if bytes.starts_with("--") { @waiting.push(:line(start)) }
  if bytes.starts_with("\n--") { @waiting.push(:line(start + 1)) }
}

// How many multiparts the latest part of `message` is inside.
pub fn Nesting.depth(edit self, message: [u8]) -> Size {
  for event in replace(edit @waiting, []) {
    match event {
      :multipart(header) => @unopened = Probe.new(header)
      :line(start) => @follow(message[start..].first_items(message[start..].find_or_end('\n') + 1))
    }
  }

  @boundaries.size
}

fn Nesting.follow(edit self, line: [u8]) {
  text = without_suffix(without_suffix(line[2..], "\n"), "\r").trim_end_chars(" ")
  if line.size - 2 - text.size > max_padding_bytes { return }

  if edit @unopened is some(probe) and probe.effect(line) is some(effect) {
    if effect is :opens { @boundaries.push(copy text) }
    @unopened = none
    return
  }

  closed = text.strip_suffix("--")
  level = @boundaries.find_last_where(one => one == text or closed == one) else return
  @boundaries.truncate(if @boundaries[level] == text { level + 1 } else { level })
  @unopened = none
}

fn without_suffix(text: [u8], suffix: Str) -> [u8] { text.strip_suffix(suffix) else text }

type Effect = opens | closes

// Tells which lines are a multipart's own. Only a reader can, since a header gives its boundary
// parameter decoded. The header is read just once, as a sender can make it long and the lines many.
type Probe { reader: mime.Reader }

fn Probe.new(header: [u8]) -> Probe {
  var probe = Probe { reader: mime.Reader.new(mime.Limits { max_header_bytes: system.no_limit }) }
  probe.reader.push(header)
  probe.reader.push("\n\n")
  _ = probe.read()
  probe
}

// What this line does in the multipart, if it's one of its own and no earlier line has closed it.
fn Probe.effect(edit self, line: [u8]) -> Effect? {
  @reader.push("text\n")  // So only a boundary line can begin an event.
  @reader.push(line)
  if line.ends_with("\n") { @reader.push("\n") } else { @reader.end_input() }
  @read()
}

fn Probe.read(edit self) -> Effect? {
  var effect: Effect? = none
  loop {
    next = @reader.next() catch mime.RecoverableError(_) { continue }
    event = next else return effect
    if event is :headers { effect = :opens }
    if event is :other and @reader.event_bytes().starts_with("\n--") { effect = :closes }
  }
}
