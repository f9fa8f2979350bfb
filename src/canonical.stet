// A message's canonical form, which is what a chain's digests are taken of.
//
// The form lists the message's sections depth first. Each is a line with its kind and its size,
// then its bytes and an LF. So it shows how the message was parsed as well as what it says.
//
// Careful: any change to this form makes every existing journal fail verification.
import system
import extra/mime

// `delimiter` is a multipart's boundary line, with any text that's outside of its parts.
type Kind = header | body | delimiter

// Parts and attached messages that nest deeper than this are kept whole, as a body.
const max_nesting = 100

// No limit on a header's size, since folding changes that size.
const limits = mime.Limits { max_depth: max_nesting, max_header_bytes: system.no_limit }

pub fn form(message: [u8]) -> List<u8> {
  text = normalize_line_endings(message)
  var out = List<u8>()

  // In an mbox file, empty lines at the end of a message can't be told from those between messages.
  add_message(edit out, text[..size_without_trailing(text, '\n')] + "\n".bytes, max_nesting)
  out
}

// Drops the CRs before each LF. A CR anywhere else is content.
fn normalize_line_endings(text: [u8]) -> List<u8> {
  var out = List<u8>(), rest = text
  while rest.find('\n') is some(end) {
    out.extend(rest[..size_without_trailing(rest[..end], '\r')])
    out.push('\n')
    rest = rest[end + 1..]
  }

  out.extend(rest)
  out
}

fn size_without_trailing(text: [u8], byte: u8) -> Size {
  var size = text.size
  while size > 0 and text[size - 1] == byte { size -= 1 }
  size
}

// Joins each field's lines. Programs indent a folded line as they like, so every run of spaces and
// tabs becomes one space.
fn unfold(header: [u8]) -> List<u8> {
  var out = List<u8>()
  for byte in header {
    if byte is ' ' | '\t' {
      if out.last() == '\n' { _ = out.pop() }
      if out.last() != ' ' { out.push(' ') }
    } else {
      out.push(byte)
    }
  }

  out
}

fn add_message(edit out: List<u8>, message: [u8], levels_left: Int) {
  var reader = mime.Reader.new(limits)
  reader.push(message)
  reader.end_input()

  var body = List<u8>(), delimiter = List<u8>()
  loop {
    // Malformed mail is archived too. The reader goes on, and its events still cover every byte.
    next = reader.next() catch mime.RecoverableError(_) { continue }
    event = next else break
    match event {
      :headers => {
        add_delimiter(edit out, edit delimiter)
        add_section(edit out, :header, unfold(reader.event_bytes()))
      }
      :body => body.extend(reader.event_bytes())
      :body_end => {
        if levels_left > 0 and holds_message(reader.headers()) {
          add_message(edit out, body, levels_left - 1)
        } else {
          add_section(edit out, :body, body)
        }

        body.clear()
      }
      :other => delimiter.extend(reader.event_bytes())
    }
  }

  add_delimiter(edit out, edit delimiter)
}

// Whether the body under this header is an attached message, with a header of its own to unfold.
fn holds_message(headers: mime.Headers) -> Bool {
  headers.content_type() is "message/rfc822" | "message/global"
    and headers.transfer_encoding() is :identity
}

fn add_delimiter(edit out: List<u8>, edit delimiter: List<u8>) {
  if not delimiter.is_empty() { add_section(edit out, :delimiter, delimiter) }
  delimiter.clear()
}

fn add_section(edit out: List<u8>, kind: Kind, bytes: [u8]) {
  out.extend("{kind.name} {bytes.size}\n")
  out.extend(bytes)
  out.push('\n')
}
