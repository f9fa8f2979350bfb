import io
import system { FakeDisk }
import extra/mbox
import ./entry { Reason }
import ./mail
import ./mail_file

with Fs, Disk, FileInfo, FileControl = FakeDisk.new()

// Pieces of a reason that mean something in an mbox file or in a message.
table Piece | text: Str {
  from      | "From"
  address   | "From a@b"
  quote     | ">"
  space     | " "
  dashes    | "--"
  field     | "A: b"
  accent    | "é"
}

type Pieces = List<Piece> where it.size <= 4

fn reason_of(pieces: Pieces) -> Reason? { Reason.of(pieces.map(piece => piece.text).join("")) }

test "a placeholder reads back as its reason, and passes for no other" (
  one: Pieces,
  other: Pieces,
) {
  reason = reason_of(one) else return
  stored = text(12, reason)
  expect mbox.parse(stored).map(read => read.bytes.cut_bytes("\n\n").1 == "{reason}\n".bytes)
    == [true]

  io.make_folders("a")
  io.save("a/mail.mbox", stored)
  found = mail.read(mail_file.Source.open("a"), []).messages[0]
  expect matches(found, 12, reason) and not matches(found, 13, reason)
  if reason_of(other) is some(recorded) {
    expect matches(found, 12, recorded) == (recorded == reason)
  }
}
