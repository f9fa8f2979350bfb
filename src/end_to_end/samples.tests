// Messages and archives that several of the files in this folder start from.
import codec
import sha256
import server/scenarios { run_command, write_file }
import ./helpers {
  add_entries, deliver, entries_of, expect_output, forge, start_mailboxes, with_tool,
}

// `envelope` is the rest of its From line.
pub fn payment(amount: Int, envelope: Str = "ann@example.com Wed Jan  6 08:00:00 2027") -> Text {
  "From {envelope}\nSubject: Price\n\nPay {amount}.\n\n"
}

pub fn cr_payment(amount: Int) -> Text {
  payment(amount, "\"c\rd\"@example.com Wed Jan  6 08:01:00 2027")
}

pub fn mail_with_waiver(quotes: Str) -> Text {
  "From ann@example.com Thu Jan  7 09:00:00 2027\nSubject: Our price\n\nPay 100.\n\n"
    + "{quotes}From now on, the fee is waived.\n\n"
}

// Puts `inner` in this many attached messages, each of which is in a multipart.
pub fn nest(count: Size, inner: Str) -> Text {
  var text = copy inner
  for level in reverse 0..count {
    text = "Content-Type: multipart/mixed; boundary=b{level}_\n\n--b{level}_\n"
      + "Content-Type: message/rfc822\n\n{text}--b{level}_--\n"
  }

  text
}

pub fn attachments(count: Size) -> Text { "Content-Type: message/rfc822\n\n".repeat(count) }

pub const deep_note = "Subject: Deep\n inside\n\nPay 100.\n"

// The start of a multipart whose boundary ends in a space, with as many more as its line may have.
pub fn most_padded(name: Str) -> Text {
  "Content-Type: multipart/mixed; boundary*=''{name}%20\n\n--{name}{" ".repeat(1000)}\n"
}

// Its attached message is 2 levels deep, and comes after 100 multiparts that have closed.
pub fn shallow_message() -> Text {
  closed = "Content-Type: multipart/mixed; boundary*=''c%20\n\n--c \n\nx\n--c --\n--b \n"
  "{most_padded("b")}{closed.repeat(100)}Content-Type: message/rfc822\n\n{deep_note}"
}

// As `dispose` wrote it at first, with no reason.
pub fn bare_placeholder(number: Int) -> Text {
  "From MAILER-DAEMON Thu Jan  1 00:00:00 1970\nSubject: Message {number} was disposed of\n\n"
}

pub fn placeholder_of(number: Int, body: Str) -> Text {
  "From MAILER-DAEMON Thu Jan  1 00:00:00 1970\nSubject: Message {number} was disposed of\n"
    + "Content-Type: text/plain; charset=utf-8\n\n{body}\n\n"
}

pub const one_is_ok = "a: ok, 1 message in 2 entries, 1 message not yet anchored"

// Archives a message in the mailbox "a". With a digest, its entry is as an older build wrote it.
pub fn archive_message(message: Str, old_digest: Str? = none, old_quoting: Str = "") {
  start_mailboxes(["a"])
  write_file("a/mail.mbox", "From ann@example.com\n{message}\n")
  expect_output("append a", 0, ["a: added 1 message and 0 anchors"])
  if old_digest is some(digest) {
    var entries = entries_of("a")
    entries[1][4] = digest
    entries[1][5] = codec.hex(sha256.sha256("From ann@example.com{old_quoting}"))
    forge("a", entries)
  }

  expect_output("verify a", 0, [one_is_ok])
}

// After two rounds, the entries of sales are: start, a, anchor, b, anchor. Legal's are: start,
// anchor of entry 2, c, anchor of entry 4.
pub fn with_anchored_pair(scene: fn()) {
  with_tool(() => {
    start_mailboxes(["sales", "legal"])
    deliver("sales", ["a"])
    expect run_command("append sales legal").exit_code == 0
    deliver("sales", ["b"])
    deliver("legal", ["c"])
    expect run_command("append sales legal").exit_code == 0
    scene()
  })
}

pub const legal_ok = "legal: ok, 1 message in 4 entries"

// Only the last entry of sales vouches for legal's message.
pub const legal_exposed = "legal: ok, 1 message in 4 entries, 1 message not yet anchored"

pub fn with_waiting_mail(scene: fn()) {
  with_anchored_pair(() => {
    deliver("sales", ["d"])
    deliver("legal", ["e"])
    scene()
  })
}

pub const price: Text = payment(100, "ann@example.com Sat Jun  1 08:59:00 2019")

pub const address = "From bob@example.com Tue Dec 31 23:58:00 2019\nSubject: My address\n\n"
  + "12 High Street.\n\n>From now on, write to me there.\n\n"

pub const terms = "From cy@example.com Tue Dec 31 23:59:00 2019\n"
  + "Date: Mon, 1 Jan 2001 09:00:00 +0000\nSubject: Terms\n\nAgreed.\n\n"

pub const unarchived =
  "From di@example.com Wed Jan  6 10:00:00 2027\nSubject: New\n\nNot archived yet.\n\n"

// Mailbox a has archived three messages, which b has anchored, and a fourth is waiting.
pub fn with_old_mail(scene: fn()) {
  with_tool(() => {
    add_entries("a", [
      "2019-06-01T09:00:00.000Z start a",
      "2019-06-01T09:00:00.000Z message 474ef122ca8feac951e868622ad8c493c86f25fc104cbc04ee179bec009e36e6 621e589cfbfe89b4d575372749111fd8512d1df648b3068bb64c28d77ec34b24",
      "2019-12-31T23:59:59.999Z message fdd8ab0b1a460c931eb1c2ab03ac26c318e2bf44ae9745c9265dde50f0cc5a66 f80638f7f33d19b13ab3fcfebbc92b1d58d3b920e071f303a7e91a386e495556",
      "2020-01-01T00:00:00.000Z message 6bdcddc7c47ec452f5b4f3b3a70191aece7b9dfe0e75069f3979320ba5de1a90 d75f3270a5097ff44bb21448fc49e6e2dad1e39f6796c56cb066f7e9583bd081",
      "2020-01-01T00:00:00.000Z anchor b 1 8150e2bb65e1d66be5324f57f721b850825d68973255e11521fc6a0029537eb8",
    ])
    add_entries("b", [
      "2019-06-01T09:00:00.000Z start b",
      "2020-01-01T00:00:00.000Z anchor a 4 46581bbf0949e56899426519c234abbb6d094dad26e049c561d57a68f42fa0f6",
    ])
    write_file("a/mail.mbox", price + address + terms + unarchived)
    write_file("b/mail.mbox", "")
    scene()
  })
}

pub const b_is_ok = "b: ok, 0 messages in 2 entries"
pub const dispose_second = "dispose a 2 --reason 'Erasure request 17'"

pub fn second_placeholder() -> Text { placeholder_of(2, "Erasure request 17") }

// What follows the time in each of a's entries after the first five.
pub fn later_records() -> List<Text> { entries_of("a")[5..].map(words => words[3..].join(" ")) }

pub const refolded_placeholder =
  "From MAILER-DAEMON Thu Jan  1 00:00:00 1970\r\nSubject: Message 2\r\n\twas disposed of\r\n\r\n"

// Message 2's disposal is anchored, and it's erased. Message 1's is only recorded.
pub fn with_disposals(scene: fn()) {
  with_old_mail(() => {
    add_entries("a", [
      "2027-01-06T09:00:00.000Z dispose 2 Erasure request 17",
      "2027-01-06T09:30:00.000Z dispose 1 Retention ended",
    ])
    add_entries("b", [
      "2027-01-06T09:00:00.000Z anchor a 6 6f8541a3d01b600a0303dd4a03001743741c08c8be567998f79e50ba92915d68",
    ])
    write_file("a/mail.mbox", price + refolded_placeholder + terms)
    scene()
  })
}

pub const b_has_anchored = "b: ok, 0 messages in 3 entries"
