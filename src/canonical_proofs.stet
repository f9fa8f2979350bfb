// Why line endings and folding make no difference to a canonical form.
part of canonical

// Changing any one line ending between LF and CR LF leaves the form as it was. So changing any
// number of them does too.
pub proof fn line_endings_are_ignored(one: [u8], other: [u8], before: [u8], after: [u8]) {
  require one == before + ['\r', '\n'] + after, other == before + ['\n'] + after
  claim if form(one) returns first and form(other) returns second { first == second }

  same_normalized_start(before + ['\r', '\n'], before + ['\n'], after)
}

// Breaking a header's line at a space, and indenting the rest by a space or a tab, leaves the
// unfolded header as it was.
pub proof fn folding_is_ignored(folded: [u8], plain: [u8], before: [u8], indent: u8, after: [u8]) {
  require indent is ' ' | '\t', before.last() != '\n'
  require folded == before + ['\n', indent] + after, plain == before + [' '] + after
  claim unfold(folded) == unfold(plain)

  same_unfolded_start(before + ['\n', indent], before + [' '], after)
}

// All but the white space, which is what neither step may lose, add to or reorder.
spec fn printable(text: [u8]) -> [u8] { text.filter(byte => byte is not ' ' | '\t' | '\r' | '\n') }

spec fn without_trailing(text: [u8], byte: u8) -> [u8] {
  claim if byte == '\r' { printable(result) == printable(text) }

  if text.last() == byte { without_trailing(text[..text.size - 1], byte) } else { text }
}

spec fn normalized(text: [u8]) -> [u8] {
  claim printable(result) == printable(text)

  last = text.last() else return []
  before = normalized(text[..text.size - 1])
  (if last == '\n' { without_trailing(before, '\r') } else { before }) + [last]
}

spec fn unfolded(header: [u8]) -> [u8] {
  claim printable(result) == printable(header)

  last = header.last() else return []
  before = unfolded(header[..header.size - 1])
  if last is not ' ' | '\t' { return before + [last] }
  joined = if before.last() == '\n' { before[..before.size - 1] } else { before }
  if joined.last() == ' ' { joined } else { joined + [' '] }
}

proof fn line_is_kept(text: [u8], start: Int, end: Int) {
  require 0 <= start <= end <= text.size, every i in start..end { text[i] != '\n' }
  claim normalized(text[..end]) == normalized(text[..start]) + text[start..end]

  if start < end { line_is_kept(text, start, end - 1) }
}

proof fn same_normalized_start(one: [u8], other: [u8], rest: [u8]) {
  require normalized(one) == normalized(other)
  claim normalized(one + rest) == normalized(other + rest)

  if rest.size > 0 { same_normalized_start(one, other, rest[..rest.size - 1]) }
}

proof fn same_unfolded_start(one: [u8], other: [u8], rest: [u8]) {
  require unfolded(one) == unfolded(other)
  claim unfolded(one + rest) == unfolded(other + rest)

  if rest.size > 0 { same_unfolded_start(one, other, rest[..rest.size - 1]) }
}
