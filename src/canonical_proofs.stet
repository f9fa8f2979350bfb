// Why line endings and folding make no difference to a canonical form.
part of canonical

// Changing any one line ending between LF and CR LF leaves the form as it was. So changing any
// number of them does too.
pub proof fn line_endings_are_ignored(one: [u8], other: [u8], before: [u8], after: [u8]) {
  require one == before + ['\r', '\n'] + after, other == before + ['\n'] + after
  claim if form(one) returns first and form(other) returns second { first == second }

  same_normalized_start(before + ['\r', '\n'], before + ['\n'], after)
}

// Folding a line at a space or a tab, in the header of a message or of anything inside it, leaves
// the form as it was. So folding in any number of places does too.
pub proof fn folds_are_ignored(
  folded: [u8],
  plain: [u8],
  before: [u8],
  space: u8,
  indent: u8,
  after: [u8],
) {
  require space is ' ' | '\t', indent is ' ' | '\t', stand_in.may_fold_after(normalized(before))
  require before.last() != '\r'  // It would become part of the new line ending.
  require folded == before + ['\n', indent] + after, plain == before + [space] + after
  claim if form(folded) returns first and form(plain) returns second {
    if is_in_header(sections(tidy_lines(plain)), normalized(before).size) { first == second }
  }

  spec start = normalized(before)
  spec rest = tidied(after)
  tidied_in_two(before + ['\n', indent], after)
  tidied_in_two(before + [space], after)
  prove tidied(folded) == start + ['\n', indent] + rest
  prove tidied(plain) == start + [space] + rest
  stand_in.fold_is_undone(start, space, indent, rest)
  if form(folded) returns _ and form(plain) returns _ {
    spec in_plain = sections(tidy_lines(plain))
    spec in_folded = sections(tidy_lines(folded))
    prove are_moved(in_plain, in_folded, start.size)
    if is_in_header(in_plain, start.size) {
      same_written(start, space, indent, rest, in_plain, in_folded)
    }
  }
}

// Whether the byte at `at` is in no section but a header.
spec fn is_in_header(found: [Section], at: Int) -> Bool {
  every i in 0..found.size {
    if end_of(found[..i]) <= at < found[i].end { found[i].kind is :header }
  }
}

// Breaking a header's line at a space, and indenting the rest by a space or a tab, leaves the
// unfolded header as it was.
pub proof fn folding_is_ignored(folded: [u8], plain: [u8], before: [u8], indent: u8, after: [u8]) {
  require indent is ' ' | '\t', before.last() != '\n'
  require folded == before + ['\n', indent] + after, plain == before + [' '] + after
  claim unfold(folded) == unfold(plain)

  same_unfolded_start(before + ['\n', indent], before + [' '], after)
}

// All but the white space, which is what neither step may lose, add to or reorder.
pub spec fn printable(text: [u8]) -> [u8] {
  text.filter(byte => byte is not ' ' | '\t' | '\r' | '\n')
}

spec fn without_trailing(text: [u8], byte: u8) -> [u8] {
  claim if byte is '\r' | '\n' { printable(result) == printable(text) }

  if text.last() == byte { without_trailing(text[..text.size - 1], byte) } else { text }
}

spec fn normalized(text: [u8]) -> [u8] {
  claim printable(result) == printable(text)

  last = text.last() else return []
  before = normalized(text[..text.size - 1])
  (if last == '\n' { without_trailing(before, '\r') } else { before }) + [last]
}

spec fn unfolded(header: [u8]) -> [u8] {
  claim printable(result) == printable(header)

  last = header.last() else return []
  before = unfolded(header[..header.size - 1])
  if last is not ' ' | '\t' { return before + [last] }
  joined = if before.last() == '\n' { before[..before.size - 1] } else { before }
  if joined.last() == ' ' { joined } else { joined + [' '] }
}

spec fn tidied(message: [u8]) -> [u8] { without_trailing(normalized(message), '\n') + ['\n'] }

spec fn end_of(found: [Section]) -> Int { found.last()?.end else 0 }

spec fn written(text: [u8], found: [Section]) -> [u8] {
  last = found.last() else return []
  earlier = found[..found.size - 1]
  written(text, earlier) + framed(last.kind, content(text, end_of(earlier), last))
}

// All of a section's bytes, and unfolded if it's a header.
spec fn content(text: [u8], start: Int, section: Section) -> [u8] {
  if not 0 <= start <= section.end <= text.size { return [] }
  if section.kind is :header {
    unfolded(text[start..section.end])
  } else {
    text[start..section.end]
  }
}

spec fn framed(kind: Kind, bytes: [u8]) -> [u8] {
  label = match kind {
    :header => "header "
    :too_deep | :body => "body "
    :delimiter => "delimiter "
  }

  label.bytes + signed_decimal(bytes.size) + ['\n'] + bytes + ['\n']
}

proof fn line_is_kept(text: [u8], start: Int, end: Int) {
  require 0 <= start <= end <= text.size, every i in start..end { text[i] != '\n' }
  claim normalized(text[..end]) == normalized(text[..start]) + text[start..end]

  if start < end { line_is_kept(text, start, end - 1) }
}

proof fn without_cr_is_normalized(text: [u8]) {
  require not text.has('\r')
  claim normalized(text) == text

  if text.size > 0 { without_cr_is_normalized(text[..text.size - 1]) }
}

proof fn same_normalized_start(one: [u8], other: [u8], rest: [u8]) {
  require normalized(one) == normalized(other)
  claim normalized(one + rest) == normalized(other + rest)

  if rest.size > 0 { same_normalized_start(one, other, rest[..rest.size - 1]) }
}

proof fn same_unfolded_start(one: [u8], other: [u8], rest: [u8]) {
  require unfolded(one) == unfolded(other)
  claim unfolded(one + rest) == unfolded(other + rest)

  if rest.size > 0 { same_unfolded_start(one, other, rest[..rest.size - 1]) }
}

spec fn are_moved(plain: [Section], folded: [Section], at: Int) -> Bool {
  folded.size == plain.size and every i in 0..plain.size {
    folded[i].kind == plain[i].kind and folded[i].end == stand_in.moved(plain[i].end, at)
  }
}

proof fn same_written(
  before: [u8],
  space: u8,
  indent: u8,
  after: [u8],
  plain: [Section],
  folded: [Section],
) {
  require space is ' ' | '\t', indent is ' ' | '\t', before.last() != '\n'
  require are_moved(plain, folded, before.size), is_in_header(plain, before.size)
  claim written(before + ['\n', indent] + after, folded) == written(before + [space] + after, plain)

  if plain.size > 0 {
    last = plain.size - 1
    same_written(before, space, indent, after, plain[..last], folded[..last])
    same_content(before, space, indent, after, end_of(plain[..last]), plain[last], folded[last])
  }
}

proof fn same_content(
  before: [u8],
  space: u8,
  indent: u8,
  after: [u8],
  start: Int,
  plain: Section,
  folded: Section,
) {
  require space is ' ' | '\t', indent is ' ' | '\t', before.last() != '\n', start >= 0
  require folded.kind == plain.kind, folded.end == stand_in.moved(plain.end, before.size)
  require plain.kind is :header or not start <= before.size < plain.end
  claim content(before + ['\n', indent] + after, stand_in.moved(start, before.size), folded)
    == content(before + [space] + after, start, plain)

  if start <= before.size < plain.end <= before.size + 1 + after.size {
    rest = after[..plain.end - before.size - 1]
    same_unfolded_start(before[start..] + ['\n', indent], before[start..] + [space], rest)
    prove (before + ['\n', indent] + after)[start..folded.end]
      == before[start..] + ['\n', indent] + rest
  }
}

proof fn tidied_in_two(start: [u8], rest: [u8]) {
  require start.last() is some(' ' | '\t')
  claim tidied(start + rest) == normalized(start) + tidied(rest)

  normalized_in_two(start, rest)
  trailing_is_in_rest(normalized(start), normalized(rest), '\n')
}

proof fn normalized_in_two(start: [u8], rest: [u8]) {
  require start.last() != '\r'
  claim normalized(start + rest) == normalized(start) + normalized(rest)

  if rest.size > 0 {
    normalized_in_two(start, rest[..rest.size - 1])
    trailing_is_in_rest(normalized(start), normalized(rest[..rest.size - 1]), '\r')
  }
}

proof fn trailing_is_in_rest(start: [u8], rest: [u8], byte: u8) {
  require start.last() != byte
  claim without_trailing(start + rest, byte) == start + without_trailing(rest, byte)

  if rest.size > 0 { trailing_is_in_rest(start, rest[..rest.size - 1], byte) }
}
