const zeros = "0000000000000000000000000000000000000000000000000000000000000000"

// The hash is from sha256sum.
expect Entry.new([0; 32], Moment.from_seconds(1_800_000_000), :start("sales")).line()
  == "479d448ae03be625c0b61b1ca3a0b5aa26ec612fc98f029e80fc3e08cb5949ac {zeros} 2027-01-15T08:00:00.000Z start sales\n"

test "an entry reads back" (link: Hash, seconds: u32, micros: u16, record: Record) {
  entry = Entry.new(link, Moment.from_seconds(seconds) + 1us * Int(micros), record)
  expect parse(entry.line()) == entry
}

test "a line with any one byte changed, added or removed is refused" {
  head = Head { mailbox: "légal", number: 12, hash: [0xcd; 32] }
  digests = Digests { message: [0xab; 32], from_line: [0xba; 32] }
  disposal = Disposal { message: 12, reason: "Erasure request" }
  record = each(
    Record.start("sales"),
    Record.message(digests),
    Record.anchor(head),
    Record.dispose(disposal),
  )
  line = Entry.new([0xef; 32], Moment.epoch(), record).line().into_bytes()
  for at in 0..line.size {
    expect parse(line[..at] + line[at + 1..]) is none
    for byte in "0aA+ \r\n".bytes {
      expect parse(line[..at] + [byte] + line[at..]) is none
      if byte != line[at] { expect parse(line[..at] + [byte] + line[at + 1..]) is none }
    }
  }
}

expect Name.of("ann@example.com") is not none
expect Name.of(each("", "a b", "a\nb", "a\tb", "\u{1b}[2J", "a\u{202e}b")) is none

test "a reason reads back exactly as it was given" {
  reason = each(" two  spaces ", "dispose 1 x", "🗑".repeat(200))
  entry = Entry.new([0; 32], Moment.epoch(), :dispose(Disposal { message: 1200, reason }))
  expect entry.line().ends_with("Z dispose 1200 {reason}\n")
  expect parse(entry.line()) == entry
}

expect Reason.of(each("", " ", "\u{a0}\u{200b}", "é".repeat(201))) is none
expect Reason.of("a{each("\n", "\r", "\t", "\u{1b}", "\u{7f}", "\u{85}", "\u{202e}")}b") is none
