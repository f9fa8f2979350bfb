// What takes an erased message's place in the mail file, so that no other's number changes.
import sha256
import ./canonical
import ./entry { Digests, Number }
import ./quoting

const from_line = "From MAILER-DAEMON Thu Jan  1 00:00:00 1970"

// As it's stored, where a reason that could pass for a From line has to be quoted.
pub fn text(number: Number, reason: Str) -> Text {
  body = if quoting.applies_to(reason) { ">{reason}" } else { copy reason }
  "{from_line}\n{message(number, body)}\n"
}

// Whether `found` is the placeholder of the message that was disposed of for this reason.
pub fn matches(found: Digests, number: Number, reason: Str) -> Bool {
  found == digests(number, reason) or found == bare_digests(number)
}

// The digests that reading it gives.
pub fn digests(number: Number, reason: Str) -> Digests {
  Digests {
    message: sha256.sha256(canonical.form(message(number, reason))),
    from_line: if quoting.applies_to(reason) {
      quoting.digest(from_line, text(number, reason))
    } else {
      sha256.sha256(from_line)
    },
  }
}

// Those of the placeholder that `dispose` wrote at first, which has just a subject.
pub fn bare_digests(number: Number) -> Digests {
  Digests {
    message: sha256.sha256(canonical.form(subject(number))),
    from_line: sha256.sha256(from_line),
  }
}

fn message(number: Number, body: Str) -> Text {
  "{subject(number)}Content-Type: text/plain; charset=utf-8\n\n{body}\n"
}

fn subject(number: Number) -> Text { "Subject: Message {number} was disposed of\n" }

// A placeholder that passes shows the recorded reason's visible characters and no others, unless
// its forger has a SHA-256 collision.
pub proof fn no_other_reason_passes(number: Number, given: Str, recorded: Str) {
  claim if digests(number, given) returns found
      and digests(number, recorded) returns _
      and bare_digests(number) returns _
      and not collides(message(number, given), message(number, recorded))
      and not collides(message(number, given), subject(number))
      and matches(found, number, recorded) {
    canonical.printable(given) == canonical.printable(recorded)
  }

  canonical.other_changes_count(message(number, given), message(number, recorded))
  canonical.other_changes_count(message(number, given), subject(number))
  body_is_visible(number, given)
  body_is_visible(number, recorded)
  prove canonical.printable(message(number, "")).size > canonical.printable(subject(number)).size
}

proof fn body_is_visible(number: Number, body: Str) {
  claim canonical.printable(message(number, body))
    == canonical.printable(message(number, "")) + canonical.printable(body)
}

// Whether two messages have different forms with the same digest.
spec fn collides(one: [u8], other: [u8]) -> Bool {
  canonical.form(one) != canonical.form(other)
    and sha256.sha256(canonical.form(one)) == sha256.sha256(canonical.form(other))
}
