// Follows a mime.Reader's events to tell how many multiparts it's inside, which it doesn't say.
// mime.parse does, but its tree can take 80 times a hostile message's size.
//
// Careful: this has to take just the same lines for boundaries as the reader does. If it counts too
// many levels, forms change, and if it counts too few, a sender can get past the limit on them.
import system
import extra/mime

// The most that the reader allows after a boundary, in spaces and a line ending.
const max_padding_bytes = 1000

// A multipart's header, or the offset of a line that may be a boundary.
type Event = multipart(header: List<u8>) | line(start: Size)

// - `trims_boundaries`: it takes each boundary without the spaces at its end, as an old
//   `canonical.Version` did by mistake.
// - `boundaries`: those of the open multiparts, from the outermost in.
// - `unopened`: one inside them all, whose first boundary line hasn't come yet.
// - `waiting`: the events since the depth was last needed, which for most mail it never is.
pub type Nesting {
  trims_boundaries: Bool,
  boundaries: List<List<u8>> = [],
  unopened: Probe? = none,
  waiting: List<Event> = [],
}

pub fn Nesting.new(trims_boundaries: Bool) -> Nesting { Nesting { trims_boundaries } }

// Whether trimming boundaries could change a count in this text: it has a line that begins with two
// dashes and ends in white space.
pub fn has_padded_line(text: [u8]) -> Bool {
  text.split('\n').any(line => line.starts_with("--") and line.last() is some(' ' | '\t' | '\r'))
}

pub fn Nesting.note_multipart(edit self, header: [u8]) { @waiting.push(:multipart(header)) }

// Notes an `other` event, whose bytes are at `start` in the message.
pub fn Nesting.note_other(edit self, bytes: [u8], start: Size) {
  if bytes.starts_with("--") { @waiting.push(:line(start)) }
  if bytes.starts_with("\n--") { @waiting.push(:line(start + 1)) }
}

// How many multiparts the latest part of `message` is inside.
pub fn Nesting.depth(edit self, message: [u8]) -> Size {
  for event in replace(edit @waiting, []) {
    match event {
      :multipart(header) => @unopened = Probe.new(header)
      :line(start) => @follow(message[start..].first_items(message[start..].find_or_end('\n') + 1))
    }
  }

  @boundaries.size
}

fn Nesting.follow(edit self, line: [u8]) {
  rest = line[2..]
  text = without_suffix(without_suffix(rest, "\n"), "\r").trim_end_chars(" ")
  if @trims_boundaries and rest.size - text.size > max_padding_bytes { return }

  if edit @unopened is some(probe) and probe.effect(line) is some(effect) {
    if effect is :opens {
      @boundaries.push(if @trims_boundaries { text } else { probe.boundary(rest, text.size) })
    }

    @unopened = none
    return
  }

  // A boundary may end in some of the spaces that follow `text`.
  min_size = max(text.size, rest.size - max_padding_bytes)
  closed = if min_size == text.size { text.strip_suffix("--") } else { none }
  level = @boundaries.find_last_where(one => {
    closed == one or (one.size >= min_size and rest.starts_with(one))
  }) else return

  @boundaries.truncate(if closed == @boundaries[level] { level } else { level + 1 })
  @unopened = none
}

fn without_suffix(text: [u8], suffix: Str) -> [u8] { text.strip_suffix(suffix) else text }

type Effect = opens | closes

// Tells which lines are a multipart's own. Only a reader can, since a header gives its boundary
// parameter decoded. The header is read just once, as a sender can make it long and the lines many.
type Probe { reader: mime.Reader }

fn Probe.new(header: [u8]) -> Probe {
  var probe = Probe { reader: mime.Reader.new(mime.Limits { max_header_bytes: system.no_limit }) }
  probe.reader.push(header)
  probe.reader.push("\n\n")
  _ = probe.read()
  probe
}

// What this line does in the multipart, if it's one of its own and no earlier line has closed it.
fn Probe.effect(edit self, line: [u8]) -> Effect? {
  @reader.push("text\n")  // So only a boundary line can begin an event.
  @reader.push(line)
  if line.ends_with("\n") { @reader.push("\n") } else { @reader.end_input() }
  @read()
}

// The multipart's boundary, from what follows the dashes in a line that opens a part. It's the
// shortest start of that, with at least `min_size` bytes, which opens one too.
fn Probe.boundary(edit self, rest: [u8], min_size: Size) -> [u8] {
  // After a message's last line, the reader has ended, and the boundary no longer matters.
  var low = min_size, high = rest.strip_suffix("\n")?.size else min_size
  while low < high {
    middle = (low + high) / 2
    if @effect(concat(["--", rest[..middle], "\n"])) is none {
      low = middle + 1
    } else {
      high = middle
    }
  }

  rest[..low]
}

fn Probe.read(edit self) -> Effect? {
  var effect: Effect? = none
  loop {
    next = @reader.next() catch mime.RecoverableError(_) { continue }
    event = next else return effect
    if event is :headers { effect = :opens }
    if event is :other and @reader.event_bytes().starts_with("\n--") { effect = :closes }
  }
}
