// An mbox file quotes a line that begins with "From " by putting a > before it, and adds another to
// one that looks quoted already. Reading a message undoes that, so its form doesn't show the
// quoting. But other programs end a message at any such line that has no >.
import sha256

// Whether a message with this canonical form could be stored with different quoting. The message
// itself wouldn't do, since unfolding a header can make such a line.
pub fn applies_to(form: [u8]) -> Bool { find_line(form, "From ") is not none }

// The digest of a stored message's From line and its quoting.
pub fn digest(from_line: [u8], stored: [u8]) -> [u8; 32] {
  begin_digest(from_line).digest_with(of(stored))
}

// That digest, before the quoting is added.
pub fn begin_digest(from_line: [u8]) -> sha256.Sha256 {
  var hash = sha256.Sha256.new()
  hash.add(from_line + ['\n'])
  hash
}

// How a stored message is quoted, as `grep -o '^>*From'` prints it. The space is left out, since a
// header may be folded there.
pub fn of(stored: [u8]) -> List<u8> {
  var out = List<u8>(), rest = stored
  while find_line(rest, "From") is some((start, end)) {
    out.extend(rest[start..end])
    out.push('\n')
    rest = rest[end + rest[end..].find_or_end('\n')..]
  }

  out
}

// Finds the first line that begins with `word` after any number of >. Returns where the line starts
// and where that word ends.
fn find_line(text: [u8], word: Str) -> (Size, Size)? {
  var end: Size = 0
  while text[end..].find_bytes(word) is some(skipped) {
    above = text[..end + skipped].trim_end_chars(">")
    end += skipped + word.size
    if above.last() is none | some('\n') { return (above.size, end) }
  }

  none
}
