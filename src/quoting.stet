// An mbox file quotes a line that begins with "From " by putting a > before it, and adds another to
// one that looks quoted already. Reading a message undoes that, so its form doesn't show the
// quoting. But other programs end a message at any such line that has no >.

// Whether a message with this canonical form could be stored with different quoting. The message
// itself wouldn't do, since unfolding a header can make such a line.
pub fn applies_to(form: [u8]) -> Bool { not line_starts(form, "From ").is_empty() }

// How a stored message is quoted, as `grep -o '^>*From'` prints it. The space is left out, since a
// header may be folded there.
pub fn of(stored: [u8]) -> List<u8> {
  line_starts(stored, "From").flat_map(start => start + ['\n'])
}

// The start of each line that begins with `word` after any number of >, as far as that word's end.
fn line_starts(text: [u8], word: Str) -> List<List<u8>> {
  text.find_all_bytes(word).filter_map(at => {
    above = text[..at].trim_end_chars(">")
    if above.last() is none | some('\n') { copy text[above.size..at + word.size] } else { none }
  })
}
