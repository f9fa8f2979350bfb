import system { FakeDisk }

with Fs, Disk, FileInfo, FileControl = FakeDisk.new()

const ann = "From ann@example.com Thu Jan  7 09:00:00 2027"
const bob = "From bob@example.com Thu Jan  7 10:00:00 2027"

fn read_text(text: Str) -> Mail {
  io.make_folders("sales")
  io.save("sales/mail.mbox", text)
  read("sales", [])
}

fn digests(from_line: Str, message: Str) -> Digests {
  Digests { message: sha256.sha256(canonical.form(message)), from_line: sha256.sha256(from_line) }
}

test "each message is read with its From line" {
  text = "{each("", "\n\n")}{ann}\nA: 1\n\n>From here\n\n{bob}\nB: 2\n\nBye\n{each("", "\n")}"
  expect read_text(text.replace("\n", each("\n", "\r\n", "\r\r\n"))) == Mail {
    messages: [digests(ann, "A: 1\n\nFrom here\n"), digests(bob, "B: 2\n\nBye\n")],
    is_last_unfinished: false,
  }
}

test "each message is compared with its own entry's first form" {
  odd = ">From a@b\nA: 1\n 2\n"
  old_digests = Digests {
    message: sha256.sha256(canonical.first_form(odd)),
    from_line: sha256.sha256(ann),
  }

  records: List<entry.Record> = [
    :start("sales"),
    :message(digests(ann, odd)),
    :anchor(entry.Head { mailbox: "legal", number: 1, hash: [0; 32] }),
    :message(old_digests),
  ]
  entries = records.map(record => Entry.new([0; 32], Moment.epoch(), record))
  _ = read_text("{ann}\n>{odd}\n".repeat(3))
  expect old_digests != digests(ann, odd)
  expect read("sales", entries).messages == [digests(ann, odd), old_digests, digests(ann, odd)]
}

test "later mail doesn't change a message, whatever its Content-Length says" {
  later = "{each("", "\n")}{bob}\n\nBye\n"
  first = "{ann}\nContent-Length: {later.size + each(2..8)}\n\nHi\n{each("", "\n")}"
  expect read_text(first + later).messages == read_text(first).messages + [digests(bob, "\nBye\n")]
}

test "mail that has grown since its size was noted may have been in mid-delivery" {
  text = "{ann}\nA: 1\n\nHi\n"
  _ = read_text(text)
  file = io.open("sales/mail.mbox")
  expect not was_in_mid_delivery("sales", file, text.size)
  expect was_in_mid_delivery("sales", file, text.size - "Hi\n".size)
}

test "a file may be empty, or stop in the middle of a line" {
  expect read_text(each("", "\n")) == Mail { messages: [], is_last_unfinished: false }
  expect read_text("{ann}\nSubject: Hal").is_last_unfinished
  expect read_text("Subject: Hi\n") fails mbox.FormatError {}
}

// Pieces of an mbox file, which is odd as often as not.
table Piece | text: Str {
  dated     | "From a@b Thu Jan  7 09:00:00 2027\n"
  address   | "From c@d\r\n"
  dash      | "From -\n"
  sentence  | "From here\n"
  quoted    | ">From a@b\n"
  field     | "A: b\n"
  word      | "x"
  empty     | "\n"
  space     | " "
  tab       | "\t"
  cr        | "\r"
}

type Pieces = List<Piece> where it.size <= 6

test "every visible byte of a mail file is covered" (start: Pieces, rest: Pieces) {
  blanks = start.map(piece => piece.text).filter(text => text.is_blank())
  text = blanks.join("") + Piece.dated.text + rest.map(piece => piece.text).join("")
  original = read_text(text).messages
  for at, byte in text.bytes {
    if byte.is_space() { continue }
    changed = read_text("{text[..at]}#{text[at + 1..]}") catch mbox.FormatError(_) { continue }
    expect changed.messages != original
  }
}

test "no part of a delivery under a lock file changes the mail before it" (body: Pieces) {
  ending = each("\n", "\r\n", "\r\r\n")
  earlier = each("", "{ann}\nA: 1\n\nHi\n")
  arriving =
    "{each("", "\n")}{bob}\n{body.map(piece => piece.text).join("")}\n".replace("\n", ending)
  archived = read_text(earlier).messages
  io.save("sales/mail.mbox.lock", "")
  for size in 1..=arriving.size {
    expect read_text(earlier + arriving[..size]).messages.first_items(archived.size) == archived
  }
}
