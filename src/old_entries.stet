// The allowances for entries that older builds wrote. README.md's "Old archives" tells the history.
//
// An entry doesn't say which build wrote it, but its From-line digest narrows that down.
import sha256
import ./canonical { Reduced }
import ./entry { Digests, Hash }
import ./nesting
import ./quoting

// When an entry may have been written, and so what it's allowed.
// - `before_quoting`: its digest is of the From line alone, as all were in generations 1 and 2.
//   It's allowed the `two_limits` and `raw_parse` forms, and any quoting.
// - `before_exact_levels`: its digest covers the quoting, with no second LF, and the message has a
//   padded line, as in generations 3 to 5. It's allowed the `trimmed_boundaries` form.
// - `current`: it has any other digest that the message would get today. It's allowed nothing.
// - `unknown`: it has none of those, so the From line or the quoting has changed. The message fails
//   whatever its form is, and the old forms only decide how that's worded.
type Age = before_quoting | before_exact_levels | current | unknown

// Digests a message as the build that wrote its entry would have. `reduced` is its form today, and
// `today` its digests, which aren't the entry's. `read_stored` returns it as it is in the file.
pub fn digest<E>(
  message: [u8],
  reduced: Reduced,
  from_line: [u8],
  today: Digests,
  archived: Digests,
  read_stored: fn() -> List<u8> fails E,
) -> Digests {
  match age(archived.from_line, today.from_line, reduced, from_line, read_stored) {
    :before_quoting => {
      found = oldest_forms_digest(message, reduced, archived.message)

      // Only the archived message is let off its quoting. A placeholder may have the same From
      // line.
      if found == archived.message { archived } else { Digests { ..today, message: found } }
    }
    :before_exact_levels => {
      trimmed = canonical.reduce(message, :trimmed_boundaries)
      covers_quoting = trimmed.is_too_deep or quoting.applies_to(reduced.form)
      Digests {
        message: sha256.sha256(trimmed.form),
        from_line: if covers_quoting { archived.from_line } else { sha256.sha256(from_line) },
      }
    }
    :current => today
    :unknown => {
      found = oldest_forms_digest(message, reduced, archived.message)
      if found == archived.message { Digests { ..today, message: found } } else { today }
    }
  }
}

// `archived` is the entry's From-line digest, and `today` the one that a new entry would have.
fn age<E>(
  archived: Hash,
  today: Hash,
  reduced: Reduced,
  from_line: [u8],
  read_stored: fn() -> List<u8> fails E,
) -> Age {
  if archived == sha256.sha256(from_line) { return :before_quoting }
  if nesting.has_padded_line(reduced.form)
      and archived == quoting.digest(from_line, read_stored()) {
    return :before_exact_levels
  }

  if archived == today { :current } else { :unknown }
}

// The digest of a message's `two_limits` form, unless it was archived in its `raw_parse` form.
fn oldest_forms_digest(message: [u8], reduced: Reduced, archived: Hash) -> Hash {
  two_limits = if reduced.is_too_deep {
    sha256.sha256(canonical.reduce(message, :two_limits).form)
  } else {
    sha256.sha256(reduced.form)
  }

  if two_limits == archived { return archived }
  raw_parse = sha256.sha256(canonical.reduce(message, :raw_parse).form)
  if raw_parse == archived { archived } else { two_limits }
}
