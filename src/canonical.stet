// A message's canonical form, which is what a chain's digests are taken of.
//
// The form lists the message's sections depth first. Each is a line with its kind and its size,
// then its bytes and an LF. So it shows how the message was parsed as well as what it says.
//
// Careful: journals hold digests of this form. If it changes for any message, it needs a new row
// in `Version`, and `old_entries` has to go on accepting the form that the message had before.
part canonical_differences, canonical_proofs

import system
import extra/mime
import ./nesting { Nesting }
import ./stand_in

// `delimiter` is a multipart's boundary line, with any text that's outside of its parts.
// `too_deep` is a body whose parts or attached message are past the limit on nesting.
type Kind = header | body | too_deep | delimiter

// A stretch of a message, which starts where the one before it ends.
data Section { kind: Kind, end: Size }

// Each way in which the program has made the form, oldest first. An old one is named for the fault
// that the next one mended. They all give the same form for nearly all mail, but a sender can make
// any of the old ones very slow.
// - `raw_parse`: the parser was given a message as it was, so a fold could change what it found.
// - `two_limits`: parts and attached messages each had a limit of their own on nesting. It differs
//   from `current` only if the message is too deep.
// - `trimmed_boundaries`: levels were counted without the spaces at the end of each boundary. It
//   differs from `current` only if the form has a padded line (see `nesting.has_padded_line`).
pub table Version    | prepares_text: Bool | has_one_limit: Bool | trims_boundaries: Bool {
  raw_parse          | false               | false               | false
  two_limits         | true                | false               | false
  trimmed_boundaries | true                | true                | true
  current            | true                | true                | false
}

// Parts and attached messages that nest deeper than this, counted together, are kept whole, as a
// body. Each level may read all that's inside it, so this limits what one message can cost.
const max_nesting = 100

pub data Reduced { form: List<u8>, is_too_deep: Bool }

pub fn form(message: [u8]) -> List<u8> { reduce(message).form }

pub fn reduce(message: [u8], version: Version = :current) -> Reduced {
  text = tidy_lines(message)
  found = sections(text, version)
  Reduced { form: write(text, found), is_too_deep: found.any(section => section.kind is :too_deep) }
}

fn tidy_lines(message: [u8]) -> List<u8> {
  claim result == tidied(message)

  var text = normalize_line_endings(message)

  // In an mbox file, empty lines at the end of a message can't be told from those between messages.
  drop_trailing(edit text, '\n')
  text.push('\n')
  text
}

// Drops the CRs before each LF. A CR anywhere else is content.
fn normalize_line_endings(text: [u8]) -> List<u8> {
  claim result == normalized(text) and printable(result) == printable(text)

  if not text.has('\r') {
    proof without_cr_is_normalized(text)
    return copy text
  }

  var out = List<u8>(), done: Size = 0
  out.reserve(text.size)
  while text[done..].find('\n') is some(size) {
    proof line_is_kept(text, done, done + size)
    out.extend(text[done..done + size])
    drop_trailing(edit out, '\r')
    out.push('\n')
    done += size + 1
  }

  proof line_is_kept(text, done, text.size)
  out.extend(text[done..])
  out
}

fn drop_trailing(edit text: List<u8>, byte: u8) {
  claim text == without_trailing(old text, byte)

  while text.last() == byte { _ = text.pop() }
}

// Joins each field's lines. Programs indent a folded line as they like, so every run of spaces and
// tabs becomes one space.
fn unfold(header: [u8]) -> List<u8> {
  claim result == unfolded(header) and printable(result) == printable(header)

  var out = List<u8>()
  out.reserve(header.size)
  for byte in header {
    if byte is ' ' | '\t' {
      if out.last() == '\n' { _ = out.pop() }
      if out.last() != ' ' { out.push(' ') }
    } else {
      out.push(byte)
    }
  }

  out
}

fn sections(text: [u8], version: Version = :current) -> List<Section> {
  if not version.prepares_text { return parse(text, version) }

  unfolded_text = stand_in.of(text)
  parse(unfolded_text.bytes, version).map(section => {
    Section { kind: section.kind, end: unfolded_text.original_offset(section.end) }
  })
}

fn write(text: [u8], found: [Section]) -> List<u8> {
  claim result == written(text, found)
  claim printable(joined(contents(text, found))) == printable(text)

  var out = List<u8>(), start: Size = 0
  out.reserve(text.size)
  for index, section in found {
    invariant out == written(text, found[..index]) and start == end_of(found[..index])
    invariant start <= text.size
      and printable(joined(contents(text, found[..index]))) == printable(text[..start])

    bytes = text[start..section.end]
    start = section.end
    match section.kind {
      :header => add_section(edit out, "header", unfold(bytes))
      :too_deep | :body => add_section(edit out, "body", bytes)
      :delimiter => add_section(edit out, "delimiter", bytes)
    }
  }

  if start != text.size { panic("the MIME parser left out part of a message") }
  out
}

// Cuts a message into sections, and any that's attached to it too.
fn parse(text: [u8], version: Version) -> List<Section> {
  var found = List<Section>()
  add_message(edit found, text, 0, max_nesting, version)
  found
}

// Adds the sections of the message that begins at `start` and runs to the end of `text`.
fn add_message(
  edit found: List<Section>,
  text: [u8],
  start: Size,
  levels_left: Int,
  version: Version,
) {
  var done = start
  for section in own_sections(text[start..], levels_left, version) {
    end = start + section.end
    if section.attached_levels is some(levels) {
      add_message(edit found, text[..end], done, levels, version)
    } else {
      found.push(Section { kind: section.kind, end })
    }

    done = end
  }
}

// If the section is an attached message, `attached_levels` is how many levels are left inside it.
data OwnSection { kind: Kind, end: Size, attached_levels: Size? = none }

// Cuts one message into sections. They're offsets, so that attached messages aren't held once for
// each level of nesting.
fn own_sections(message: [u8], levels_left: Int, version: Version) -> List<OwnSection> {
  max_depth = if version.has_one_limit { levels_left } else { max_nesting }

  // No limit on a header's size, since folding changes that size.
  var reader = mime.Reader.new(mime.Limits { max_depth, max_header_bytes: system.no_limit })
  if version.prepares_text { push_unquoted(edit reader, message) } else { reader.push(message) }
  reader.end_input()

  var found = List<OwnSection>(), end: Size = 0, body_kind = Kind.body
  var nesting = Nesting.new(version.trims_boundaries)
  loop {
    // Malformed mail is archived too. The reader goes on, and its events still cover every byte.
    next = reader.next() catch mime.RecoverableError(error) {
      if error is :too_deep { body_kind = :too_deep }
      continue
    }

    event = next else break
    size = reader.event_bytes().size
    end += size
    match event {
      :headers => {
        if reader.is_multipart() { nesting.note_multipart(reader.event_bytes()) }
        found.push(OwnSection { kind: :header, end })
      }
      :body => {}
      :body_end => {
        var section = OwnSection { kind: replace(edit body_kind, :body), end }
        if holds_message(reader.headers()) {
          parts_above = if version.has_one_limit { nesting.depth(message) } else { 0 }
          section.attached_levels = Size.of(levels_left - parts_above - 1)
          if section.attached_levels is none { section.kind = :too_deep }
        }

        found.push(section)
      }
      :other => if size > 0 {
        nesting.note_other(reader.event_bytes(), end - size)
        if found.last()?.kind == :delimiter { _ = found.pop() }
        found.push(OwnSection { kind: :delimiter, end })
      }
    }
  }

  found
}

// If the first line is a quoted From line, the parser gets spaces in place of its quoting.
// Otherwise it would take the header below that line for a body.
fn push_unquoted(edit reader: mime.Reader, message: [u8]) {
  quotes = message.skip(0, ">")
  if message[quotes..].strip_prefix("From ") is some(rest) {
    reader.push("From {" ".repeat(quotes)}")
    reader.push(rest)
  } else {
    reader.push(message)
  }
}

// Whether the body under this header is an attached message, with a header of its own to unfold.
fn holds_message(headers: mime.Headers) -> Bool {
  headers.content_type() is "message/rfc822" | "message/global"
    and headers.transfer_encoding() is :identity
}

fn add_section(edit out: List<u8>, label: Str, bytes: [u8]) {
  out.extend("{label} {bytes.size}\n")
  out.extend(bytes)
  out.push('\n')
}
