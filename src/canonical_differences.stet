// Why any other change does make a difference to a canonical form.
part of canonical

// Two messages with the same form have the same sections: byte for byte outside of their headers,
// once line endings are normalized, and with headers that unfold alike. So they can differ in
// nothing but white space.
pub proof fn other_changes_count(one: [u8], other: [u8]) {
  claim if form(one) returns first and form(other) returns second and first == second {
    contents(tidied(one), sections(tidy_lines(one)))
        == contents(tidied(other), sections(tidy_lines(other)))
      and printable(one) == printable(other)
  }

  if form(one) returns first and form(other) returns second and first == second {
    spec in_one = sections(tidy_lines(one))
    spec in_other = sections(tidy_lines(other))
    written_is_framed(tidied(one), in_one)
    written_is_framed(tidied(other), in_other)
    frames_read_back(contents(tidied(one), in_one), contents(tidied(other), in_other))
  }
}

spec data Content { kind: Kind, bytes: List<u8> }

// What's too deep is a body like any other.
spec fn contents(text: [u8], found: [Section]) -> [Content] {
  last = found.last() else return []
  earlier = found[..found.size - 1]
  kind: Kind = if last.kind is :too_deep { :body } else { last.kind }
  contents(text, earlier) + [Content { kind, bytes: content(text, end_of(earlier), last) }]
}

spec fn joined(all: [Content]) -> [u8] { all.flat_map(one => one.bytes) }

spec fn frames(all: [Content]) -> [u8] { all.flat_map(one => framed(one.kind, one.bytes)) }

proof fn written_is_framed(text: [u8], found: [Section]) {
  claim written(text, found) == frames(contents(text, found))
  claim every one in contents(text, found) { one.kind is not :too_deep }

  if found.size > 0 { written_is_framed(text, found[..found.size - 1]) }
}

proof fn frames_read_back(one: [Content], other: [Content]) {
  require frames(one) == frames(other)
  require every item in one + other { item.kind is not :too_deep }
  claim one == other

  if one.size > 0 {
    prove frames(one) == framed(one[0].kind, one[0].bytes) + frames(one[1..])
  }

  if other.size > 0 {
    prove frames(other) == framed(other[0].kind, other[0].bytes) + frames(other[1..])
  }

  if one.size > 0 and other.size > 0 {
    frame_reads_back(one[0], frames(one[1..]), other[0], frames(other[1..]))
    frames_read_back(one[1..], other[1..])
  }
}

proof fn frame_reads_back(one: Content, one_rest: [u8], other: Content, other_rest: [u8]) {
  require framed(one.kind, one.bytes) + one_rest == framed(other.kind, other.bytes) + other_rest
  require one.kind is not :too_deep, other.kind is not :too_deep
  claim one == other and one_rest == other_rest

  same_first_line(
    signed_decimal(one.bytes.size),
    one.bytes + ['\n'] + one_rest,
    signed_decimal(other.bytes.size),
    other.bytes + ['\n'] + other_rest,
  )
}

proof fn same_first_line(one: [u8], one_rest: [u8], other: [u8], other_rest: [u8]) {
  require one + ['\n'] + one_rest == other + ['\n'] + other_rest,
    not one.has('\n'),
    not other.has('\n')
  claim one == other and one_rest == other_rest
}
