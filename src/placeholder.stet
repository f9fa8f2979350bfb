// What takes an erased message's place in the mail file, so that no other's number changes.
import sha256
import ./canonical
import ./entry { Digests, Number }

const from_line = "From MAILER-DAEMON Thu Jan  1 00:00:00 1970"

pub fn text(number: Number) -> Text { "{from_line}\n{header(number)}\n" }

// The digests that reading it gives.
pub fn digests(number: Number) -> Digests {
  Digests {
    message: sha256.sha256(canonical.form(header(number))),
    from_line: sha256.sha256(from_line),
  }
}

fn header(number: Number) -> Text { "Subject: Message {number} was disposed of\n" }
