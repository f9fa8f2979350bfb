import sha256
import system { FakeDisk }
import ./canonical
import ./mail_file

with Fs, Disk, FileInfo, FileControl = FakeDisk.new()

const ann = "From ann@example.com Thu Jan  7 09:00:00 2027"
const bob = "From bob@example.com Thu Jan  7 10:00:00 2027"

fn read_text(text: Str) -> Mail {
  io.make_folders("sales")
  io.save("sales/mail.mbox", text)
  read(mail_file.Source.open("sales"), [])
}

fn digests(covered: [u8], message: Str) -> Digests {
  Digests { message: sha256.sha256(canonical.form(message)), from_line: sha256.sha256(covered) }
}

test "each message is read with its From line" {
  text = "{each("", "\n\n")}{ann}\nA: 1\n\n>From here\n\n{bob}\nB: 2\n\nBye\n{each("", "\n")}"
  expect read_text(text.replace("\n", each("\n", "\r\n", "\r\r\n"))) == Mail {
    messages: [
      digests("{ann}\nFrom\n>From\n", "A: 1\n\nFrom here\n"),
      digests(bob, "B: 2\n\nBye\n"),
    ],
    quotable: Set.of([0]),
    progress: Progress { ready_count: 2, is_more_arriving: false },
  }
}

test "each message is compared with its own entry's form" {
  odd = ">From a@b\nA: 1\n 2\n"
  old_digests = Digests {
    message: sha256.sha256(canonical.reduce(odd, :raw_parse).form),
    from_line: sha256.sha256(ann),
  }

  records: List<entry.Record> = [
    :start("sales"),
    :message(digests(ann, odd)),
    :anchor(entry.Head { mailbox: "legal", number: 1, hash: [0; 32] }),
    :message(old_digests),
  ]
  entries = records.map(record => Entry.new([0; 32], Moment.epoch(), record))
  _ = read_text("{ann}\n>{odd}\n".repeat(3))
  expect old_digests != digests(ann, odd)
  expect read(mail_file.Source.open("sales"), entries).messages
    == [digests(ann, odd), old_digests, digests("{ann}\nFrom\n>>From\n", odd)]
}

test "later mail doesn't change a message, whatever its Content-Length says" {
  later = "{each("", "\n")}{bob}\n\nBye\n"
  first = "{ann}\nContent-Length: {later.size + each(2..8)}\n\nHi\n{each("", "\n")}"
  expect read_text(first + later).messages == read_text(first).messages + [digests(bob, "\nBye\n")]
}

test "a file may be empty, or stop in the middle of a line" {
  expect read_text(each("", "\n"))
    == Mail { messages: [], progress: Progress { ready_count: 0, is_more_arriving: false } }
  expect read_text("{ann}\nSubject: Hal").progress
    == Progress { ready_count: 0, is_more_arriving: true }
  expect read_text("Subject: Hi\n") fails mbox.FormatError {}
}

// Pieces of an mbox file, which is odd as often as not.
table Piece | text: Str {
  dated     | "From a@b Thu Jan  7 09:00:00 2027\n"
  address   | "From c@d\r\n"
  dash      | "From -\n"
  sentence  | "From here\n"
  quoted    | ">From a@b\n"
  field     | "A: b\n"
  word      | "x"
  empty     | "\n"
  space     | " "
  tab       | "\t"
  cr        | "\r"
}

type Pieces = List<Piece> where it.size <= 6

test "every visible byte of a mail file is covered" (start: Pieces, rest: Pieces) {
  blanks = start.map(piece => piece.text).filter(text => text.is_blank())
  text = blanks.join("") + Piece.dated.text + rest.map(piece => piece.text).join("")
  original = read_text(text).messages
  for at, byte in text.bytes {
    if byte.is_space() { continue }
    changed = read_text("{text[..at]}#{text[at + 1..]}") catch mbox.FormatError(_) { continue }
    expect changed.messages != original
  }
}

test "no part of a delivery under a lock file changes the mail before it" (body: Pieces) {
  ending = each("\n", "\r\n", "\r\r\n")
  earlier = each("", "{ann}\nA: 1\n\nHi\n")
  arriving =
    "{each("", "\n")}{bob}\n{body.map(piece => piece.text).join("")}\n".replace("\n", ending)
  archived = read_text(earlier).messages
  io.save("sales/mail.mbox.lock", "")
  for size in 1..=arriving.size {
    expect read_text(earlier + arriving[..size]).messages.first_items(archived.size) == archived
  }
}

// The entries that a round would add for this mail file.
fn archive(text: Str) -> List<Entry> {
  read_text(text).messages.map(found => Entry.new([0; 32], Moment.epoch(), :message(found)))
}

fn verifies(text: Str, entries: [Entry]) -> Bool {
  io.save("sales/mail.mbox", text, durable: false)
  found = read(mail_file.Source.open("sales"), entries).messages catch mbox.FormatError(_) {
    return false
  }

  found.first_items(entries.size).map(digests => entry.Record.message(digests))
    == entries.map(entry => entry.record)
}

test "no visible character can be added to archived mail, removed or changed" (pieces: Pieces) {
  text = Piece.dated.text + pieces.map(piece => piece.text).join("")
  entries = archive(text)
  expect verifies(text, entries)
  for at in 0..=text.size {
    for added in ["", ">", "F", "-"] {
      if added != "" {
        expect not verifies("{text[..at]}{added}{text[at..]}", entries)
      }

      if text.get(at) is some(byte) and not byte.is_space() and text[at..=at] != added {
        expect not verifies("{text[..at]}{added}{text[at + 1..]}", entries)
      }
    }
  }
}

// Where a line may be in a message.
table Place   | above: Str {
  first_line  | ""
  header      | "A: b\n"
  body        | "A: b\n\n"
  preamble    | "Content-Type: multipart/mixed; boundary=b\n\n"
  part_header | "Content-Type: multipart/mixed; boundary=b\n\n--b\nA: b\n"
  attached    | "Content-Type: message/rfc822\n\n"
}

// Ways to write the line `From : x`, which is also a field.
fn spellings() -> List<Text> {
  ["", ">", ">>"].flat_map(quotes => [" ", "\t", "\r\n "].map(gap => "{quotes}From{gap}: x\n"))
}

test "refolding doesn't hide a change of quoting, and nor does an opposite change" {
  above = "{ann}\n{each(Place.all).above}"
  texts = spellings().flat_map(first => spellings().map(second => above + first + second))
  for archived in texts {
    entries = archive(archived)
    for text in texts {
      if visible(text) != visible(archived) { expect not verifies(text, entries) }
    }
  }
}

test "a header may be refolded at the space after From" {
  text = "{ann}\nA: b\nFrom~: x\n\n>From here\n"
  entries = archive(text.replace("~", each(" ", "\t", "\r\n ")))
  expect verifies(text.replace("~", each(" ", "\t", "\r\n ")), entries)
}

fn visible(text: Str) -> List<u8> { text.bytes.filter(byte => not byte.is_space()) }

test "a From line starts a message whatever byte its address has, and wherever it is" {
  above = each("", "\n ", "{ann}\n", "{ann}\nA: 1\n\n>From a\r@b\nFrom a\rb\n\n")
  (before, after) = each(
    ("From ", "c@d Thu Jan  7 09:00:00 2027"),
    ("From \"c", "d\"@e Thu Jan  7 09:00:00 2027"),
    ("From \"c 09:00 2027 ", "\"@e Thu Jan  7 09:00:00 2027"),
    ("From c@d", " Thu Jan  7 09:00:00 2027"),
  )

  ending = each("\n", "\r\n")
  earlier = read_text(above).messages
  for byte in 0..=255 {
    if byte == '\n' { continue }
    line = concat([before, [u8(byte)], after])
    io.save(
      "sales/mail.mbox",
      concat([above, line, ending, "B: 2\n\n{bob}\n\nBye\n"]),
      durable: false,
    )
    covered = concat([if above == "\n " { " " } else { "" }, line])
    expect read(mail_file.Source.open("sales"), []).messages
      == earlier + [digests(covered, "B: 2\n"), digests(bob, "\nBye\n")]
  }
}

test "a CR inside a line splits a file just as another character does" (pieces: Pieces) {
  plain = Piece.dated.text + pieces.map(piece => piece.text).join("")
  template = plain.replace("@", "~@").replace("here", "he~re")
  expect read_text(template.replace("~", "\r")).messages.size
    == read_text(template.replace("~", "x")).messages.size
}

test "a file whose lines all end in a CR alone isn't an mbox" {
  expect read_text("{ann}\rA: 1\r\rHi\r") fails mbox.FormatError {}
}
