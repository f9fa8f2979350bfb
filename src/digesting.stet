// The two digests that a message's entry has.
//
// Careful: journals hold these. If either changes for any message, `old_entries` has to go on
// accepting what the message had before.
import sha256
import ./canonical { Reduced }
import ./entry { Digests }
import ./nesting
import ./old_entries
import ./quoting

// `is_quotable`: quoting applies to the message.
pub data Digested { digests: Digests, is_quotable: Bool }

// Digests a message to be archived, or to be compared with its entry, which has `archived`.
// `read_stored` returns it as it is in the file.
pub fn digest<E>(
  message: [u8],
  from_line: [u8],
  archived: Digests?,
  read_stored: fn() -> List<u8> fails E,
) -> Digested {
  // It's always the digest of one of this message's own forms, and a new entry's is of today's.
  claim if succeeds {
    result.digests.message == sha256.sha256(canonical.form(message))
      or (archived is not none
        and result.digests.message
          == sha256.sha256(canonical.reduce(message, :trimmed_boundaries).form))
      or (archived is not none
        and result.digests.message == sha256.sha256(canonical.reduce(message, :two_limits).form))
      or (result.digests.message == archived?.message
        and result.digests.message == sha256.sha256(canonical.reduce(message, :raw_parse).form))
  }

  // An entry is compared with the form that it was written with.
  claim if succeeds and archived is some(expected) {
    if canonical.reduce(message).is_too_deep and expected.from_line == sha256.sha256(from_line) {
      if expected.message == sha256.sha256(canonical.reduce(message, :two_limits).form) {
        result.digests == expected
      }
    } else if expected.message == sha256.sha256(canonical.form(message)) {
      result.digests.message == expected.message
        or (nesting.has_padded_line(canonical.form(message))
          and result.digests.message
            == sha256.sha256(canonical.reduce(message, :trimmed_boundaries).form))
    }
  }

  reduced = canonical.reduce(message)
  today = for_new_entry(reduced, from_line, read_stored)
  expected = archived else return today

  // The old forms are a last resort, since a sender can make them slow.
  if today.digests == expected { return today }
  digests = old_entries.digest(message, reduced, from_line, today.digests, expected, read_stored)
  Digested { digests, is_quotable: today.is_quotable }
}

// Today's rule, which README.md gives to auditors.
//
// A message that's too deep gets a kind of From-line digest that no older form of it had.
// Otherwise, once it was changed, its form could match the original's old entry. A From line has no
// LF, so no kind can pass for another.
fn for_new_entry<E>(
  reduced: Reduced,
  from_line: [u8],
  read_stored: fn() -> List<u8> fails E,
) -> Digested {
  is_quotable = quoting.applies_to(reduced.form)
  from_line_digest = if reduced.is_too_deep and nesting.has_padded_line(reduced.form) {
    quoting.digest(from_line + ['\n'], read_stored())
  } else if is_quotable or reduced.is_too_deep {
    quoting.digest(from_line, read_stored())
  } else {
    sha256.sha256(from_line)
  }

  digests = Digests { message: sha256.sha256(reduced.form), from_line: from_line_digest }
  Digested { digests, is_quotable }
}
