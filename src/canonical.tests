// Each ~ is a place where a header may be folded.
const sample = """
  Subject:~Figures~for~May
  Content-Type:~multipart/mixed;~boundary=outer

  A preamble.
  --outer
  Content-Type:~multipart/alternative;~boundary=inner

  --inner

  Pay 100.
   Indented.
  --inner
  Content-Type:~text/html

  <p>Pay 100.
  --inner--
  --outer
  Content-Type:~message/rfc822

  Subject:~An~earlier~mail

  Hello.
  --outer--
  An epilogue.
  """

fn raw_form(message: [u8]) -> List<u8> { reduce(message, :raw_parse).form }

fn plain_sample() -> Text { sample.replace("~", " ") }

expect form("Subject: a\r\n\tb\r\n\r\nHi  there\r\n")
  == "header 14\nSubject: a b\n\n\nbody 10\nHi  there\n\n".bytes

// Journals hold digests of this form, so it must never change, even if the parser does.
test "the sections of a nested message come depth first" {
  sections = [
    ("header", "Subject: Figures for May\nContent-Type: multipart/mixed; boundary=outer\n\n"),
    ("delimiter", "A preamble.\n--outer\n"),
    ("header", "Content-Type: multipart/alternative; boundary=inner\n\n"),
    ("delimiter", "--inner\n"),
    ("header", "\n"),
    ("body", "Pay 100.\n Indented."),
    ("delimiter", "\n--inner\n"),
    ("header", "Content-Type: text/html\n\n"),
    ("body", "<p>Pay 100."),
    ("delimiter", "\n--inner--\n--outer\n"),
    ("header", "Content-Type: message/rfc822\n\n"),
    ("header", "Subject: An earlier mail\n\n"),
    ("body", "Hello."),
    ("delimiter", "\n--outer--\nAn epilogue.\n"),
  ]

  expected = sections.map(((kind, text)) => "{kind} {text.size}\n{text}\n").join("")
  expect form(plain_sample()).utf8_lossy() == expected
}

table Gap | text: Str {
  space   | " "
  folded  | "\n "
  tabbed  | "\n\t"
  deep    | " \n    "
}

table Ending | text: Str {
  lf         | "\n"
  crlf       | "\r\n"
  doubled    | "\r\r\n"
}

// Replaces each `mark` with the next of `choices`, and starts them again when they run out.
fn fill_in(text: Str, mark: u8, choices: [Str]) -> List<u8> {
  var out = List<u8>(), used = 0
  for byte in text.bytes {
    if byte != mark {
      out.push(byte)
      continue
    }

    out.extend(choices[used % choices.size])
    used += 1
  }

  out
}

fn rewrite(template: Str, gaps: [Gap], endings: [Ending]) -> List<u8> {
  folded = fill_in(template, '~', gaps.map(gap => gap.text)).utf8_lossy()
  fill_in(folded, '\n', endings.map(ending => ending.text))
}

test "folding and line endings make no difference" (gaps: [Gap; 7], endings: [Ending; 5]) {
  expect form(rewrite(sample, gaps, endings)) == form(plain_sample())
  expect raw_form(rewrite(sample, gaps, endings)) == form(plain_sample())
}

// Pieces that make malformed mail as often as not.
table Piece     | text: Str {
  multipart     | "Content-Type:~multipart/mixed;~boundary=b\n"
  digest        | "Content-Type: multipart/digest; boundary=c\n"
  attached      | "Content-Type: message/rfc822\n"
  field         | "Note:~some~words\n"
  stray         | "stray words\n"
  indented      | " indented\n"
  empty         | "\n"
  boundary      | "--b\n"
  last_boundary | "--b--\n"
  other         | "--c\n"
  spaced        | "Content-Type:~multipart/mixed;~boundary=\"x~y\"\n"
  spaced_line   | "--x y\n"
  open_ended    | "Content-Type:~multipart/mixed;~\n"
  parameter     | "boundary=b\n"
  from_line     | "From a@b\n"
  quoted_line   | ">From a@b\n"
}

// Reads a canonical form back, and joins its sections.
fn section_bytes(canonical: [u8]) -> List<u8> {
  var out = List<u8>(), rest = canonical
  while rest.find('\n') is some(end) {
    size = rest[..end].cut(' ').1?.to_int() else panic("a section has no size")
    out.extend(rest[end + 1..end + 1 + size])
    rest = rest[end + size + 2..]
  }

  out
}

fn visible(text: [u8]) -> List<u8> { text.filter(byte => byte is not ' ' | '\t' | '\r' | '\n') }

test "malformed mail loses nothing" (pieces: List<Piece>, tail: List<u8>) {
  message = concat([pieces.map(piece => piece.text).join("").replace("~", " "), tail])
  expect visible(section_bytes(form(message))) == visible(message)
}

test "the header of malformed mail may be folded too" (
  pieces: List<Piece>,
  gaps: [Gap; 3],
  endings: [Ending; 3],
) {
  rest = pieces.map(piece => piece.text).join("").replace("~", " ")
  template = Piece.field.text + Piece.multipart.text + rest
  expect form(rewrite(template, gaps, endings)) == form(template.replace("~", " "))
}

// Expects that a fold at any one ~ is ignored in a header, and counts anywhere else.
fn expect_only_headers_fold(template: Str) {
  plain = template.replace("~", " ").into_bytes()
  for at, byte in template.bytes {
    if byte != '~' { continue }
    for indent in " \t".bytes {
      folded = plain[..at] + ['\n', indent] + plain[at + 1..]
      kind = sections(tidy_lines(plain)).first_where(section => at < section.end)?.kind
      expect (form(folded) == form(plain)) == (kind == :header)
    }
  }
}

table Container | text: Str {
  nothing       | ""
  attached      | "Content-Type: message/rfc822\n\n"
  multipart     | "Content-Type: multipart/mixed; boundary=c\n\n--c\n"
}

test "a fold is ignored in any header, and nowhere else" (
  container: Container,
  pieces: List<Piece>,
) {
  expect_only_headers_fold(container.text + pieces.map(piece => piece.text).join(""))
}

test "a fold is ignored in just the headers that any three lines make" {
  container = each(Container.all)
  for first in Piece.all {
    for second in Piece.all {
      for third in Piece.all {
        expect_only_headers_fold(
          "{container.text}{first.text}{second.text}{third.text}\n--b\nA:~b\n\nx~y\n"
        )
      }
    }
  }
}

test "changing or removing any one byte changes the form" {
  original = plain_sample().into_bytes()
  for at in 0..original.size {
    expect form(original[..at] + "#".bytes + original[at + 1..]) != form(original)
    expect form(original[..at] + original[at + 1..]) != form(original)
  }
}

test "swapping two parts changes the form" {
  header = "Content-Type: multipart/alternative; boundary=b\n\n"
  expect form("{header}--b\n\nyes\n--b\n\nno\n--b--\n")
    != form("{header}--b\n\nno\n--b\n\nyes\n--b--\n")
}

test "a boundary may be folded at a space, at any depth" {
  above = each(
    "",
    "Content-Type: message/rfc822\n\n",
    "Content-Type: multipart/mixed; boundary=outer\n\n--outer\n",
  )

  (boundary, folded) = each(
    ("x y", "x\n\ty"),
    ("x y", "x\n y"),
    ("x  y", "x \n\ty"),
    ("x  y", "x\n  y"),
    ("x\ty", "x\n\ty"),
  )

  template = "{above}Content-Type: multipart/mixed; boundary=\"^\"\n\n--{boundary}\nA:~b\n\nHi\n--{boundary}--\n"
  expect form(template.replace("^", folded).replace("~", "\n "))
    == form(template.replace("^", boundary).replace("~", " "))
}

test "the first line of a part or a body isn't a fold, even if it's indented" {
  template =
    each("A: b\n\n~x\n", "Content-Type: multipart/mixed; boundary=b\n\n--b\n~x\n--b--\n~y\n")
  expect form(template.replace("~", " ")) == raw_form(template.replace("~", " "))
  expect form(template.replace("~", " ")) != form(template.replace("~", "\t"))
}

test "a header below a From line may be folded, and that line counts" {
  above = each("", "Content-Type: message/rfc822\n\n")
  from_line = "{each("", ">", ">>")}From a@b Thu Jan  7 09:00:00 2027\n"
  plain = above + from_line + plain_sample()
  expect form(above + from_line + sample.replace("~", each(Gap.all).text)) == form(plain)
  expect form(plain.replace("a@b", "c@d")) != form(plain)
  expect form(plain.replace("\n Indented", " Indented")) != form(plain)
}

// Older journals hold digests of these, so they must never change either.
test "the raw_parse form still takes a message as it's written" {
  expect raw_form(">From a\nB: c\n d\n").utf8_lossy()
    == "header 0\n\nbody 16\n>From a\nB: c\n d\n\n"
  expect raw_form("B: c;\n \nd=e\n").utf8_lossy() == "header 7\nB: c; \n\nbody 4\nd=e\n\n"
}

test "a tab isn't a space in a body or a boundary line" {
  template =
    "Content-Type: multipart/mixed; boundary=\"x y\"\n\n{each("--x~y\n\na b", "--x y\n\na~b")}\n"
  expect form(template.replace("~", "\t")) != form(template.replace("~", " "))
}

// A deeper indent is just how a boundary with two spaces is folded. See NOTES.md.
test "a fold that adds a space to a boundary changes the form" {
  template = "Content-Type: multipart/mixed; boundary=\"a~b\"\n\n--a b\n\nyes\n--a b--\n"
  expect form(template.replace("~", "\n  ")) == form(template.replace("~", "  "))
  expect form(template.replace("~", "\n  ")) != form(template.replace("~", " "))
}

test "spacing that hides a message's parts changes the form" {
  body = "\n\n--a b\n\nyes\n--a b--\n"
  expect form("Content-Type: multipart/mixed; boundary=\"a b\"{body}")
    != form("Content-Type: multipart/mixed; boundary=\"a  b\"{body}")
}

expect form("A: b\n\nx\n y\n") != form("A: b\n\nx y\n")
expect form("A: b\n\nx\ry\n") != form("A: b\n\nxy\n")
expect form("A: b\n\nx") == form("A: b\n\nx\n\n\n")

test "mail that nests very deeply is kept" {
  level =
    each("Content-Type: message/rfc822\n\n", "Content-Type: multipart/mixed; boundary=b~\n\n--b~\n")

  var message = ""
  for depth in 0..300 { message.add(level.replace("~", depth.zero_pad(3))) }
  message.add("\nThe end.\n")
  expect section_bytes(form(message)) == message.bytes
}

// The start of a multipart, as far as its first part's header.
fn multipart(boundary: Str) -> Text {
  "Content-Type: multipart/mixed; boundary=\"{boundary}\"\n\n--{boundary}\n"
}

const attached = "Content-Type: message/rfc822\n\n"

test "parts and attached messages count together, up to 100 levels" (is_part: [Bool; 7]) {
  levels = each(99, 100, 101, 300)
  var message = ""
  for level in 0..levels {
    message.add(if is_part[level % 7] { multipart("b{level}") } else { attached })
  }

  folded = form("{message}Subject: Deep\n inside\n\nHi\n")
  expect (folded == form("{message}Subject: Deep inside\n\nHi\n")) == (levels <= 100)
  expect folded.lines().count(line => line.starts_with("header ")) == min(levels, 100) + 1
}

// They repeat, look like each other's closing or padded lines, or aren't what the header seems to
// say.
table Boundary | text: Str {
  a            | "a"
  b            | "b"
  dashed       | "a--"
  encoded      | "=?utf-8?q?a?="
  with_colon   | "a:b"
  one_space    | "a "
  three_spaces | "a   "
  only_space   | " "
  with_cr      | "a\r"
}

// The parser drops the white space at the end of a boundary, unless it's encoded.
fn Boundary.field(self, subtype: Str) -> Text {
  is_plain = @text.trim_end() == @text
  parameter = if is_plain { "=\"{@text}\"" } else { "*=''{@text.percent_encode()}" }
  "Content-Type: multipart/{subtype}; boundary{parameter}\n"
}

// The parser takes a boundary line for text once it has 1,000 spaces.
table Padding | size: Size {
  unpadded    | 0
  one         | 1
  most        | 999
  too_much    | 1000
}

type Move =
  | open(Boundary)
  | open_padded(Boundary, Padding)
  | open_digest(Boundary)
  | header_only(Boundary)
  | attach
  | next_part(Boundary, Padding)
  | close(Boundary, Padding)
  | empty_line

fn Move.text(self) -> Text {
  match self {
    :open(boundary) => Move.open_padded(boundary, :unpadded).text()
    :open_padded(boundary, padding) =>
      "{boundary.field("mixed")}\n{Move.next_part(boundary, padding).text()}"
    :open_digest(boundary) => "{boundary.field("digest")}\n--{boundary.text}\n"
    :header_only(boundary) => boundary.field("mixed")
    :attach => attached
    :next_part(boundary, padding) => "--{boundary.text}{" ".repeat(padding.size)}\n"
    :close(boundary, padding) => "--{boundary.text}--{" ".repeat(padding.size)}\n"
    :empty_line => "\n"
  }
}

fn header_ends(part: mime.Part) -> List<Size> {
  [part.body_start] + part.parts.flat_map(inner => header_ends(inner))
}

// mime.parse counts levels by the same rule. The attached messages at the end show how many are
// left after the moves.
fn expect_same_depth_as_parser(moves: [Move]) {
  start = attached.repeat(94) + moves.map(move => move.text()).join("")
  text = tidy_lines(start + attached.repeat(8))
  (tree, _) = mime.parse(text, mime.Limits { max_depth: 100 })
  headers = sections(text).filter(section => section.kind is :header)
  expect headers.map(section => section.end) == header_ends(tree)
}

test "however parts open and close, just the headers of 100 levels are found" (moves: List<Move>) {
  for count in 0..=moves.size { expect_same_depth_as_parser(moves[..count]) }
}

test "a boundary line leads to the right level, whichever two lines come before it" {
  alike: [Boundary; 5] = each(
    [:a, :b, :dashed, :encoded, :with_colon],
    [:a, :one_space, :three_spaces, :only_space, :with_cr],
  )

  outer: [Move; 2] = [:open(each(alike)), :open(each(alike))]
  for inner in alike {
    for closed in alike {
      for padding in Padding.all {
        for next in alike {
          expect_same_depth_as_parser(
            outer + [:header_only(inner), :close(closed, padding), :next_part(next, :unpadded)]
          )
        }
      }
    }
  }
}

test "an attached message may end at a multipart's first boundary line" {
  boundary = each(Boundary.all)
  inner = boundary.field("digest") + "\n" + Move.next_part(boundary, each(Padding.all)).text()
  text =
    tidy_lines("{attached.repeat(each(96..=98))}{multipart("outer")}{attached}{inner}--outer--\n")
  (tree, _) = mime.parse(text, mime.Limits { max_depth: 100 })
  expect sections(text).filter(section => section.kind is :header).map(section => section.end)
    == header_ends(tree)
}
