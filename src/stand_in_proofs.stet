// What a fold does to a stand-in: nothing, except to move the offsets that come after it.
part of stand_in

// How the last line so far stands. `foldable_end` is just after an LF that an indent would take
// out.
pub type Line = empty | dash | dashes | foldable | foldable_end

// The stand-in of some text, a byte at a time, and with its tabs still in it.
pub spec data Scan { bytes: List<u8>, folds: List<Int>, line: Line }

pub spec fn scanned(text: [u8]) -> Scan {
  claim result.bytes.size + result.folds.size == text.size
  claim every fold in result.folds { 0 <= fold < result.bytes.size }
  claim if result.line is :foldable_end {
    result.bytes.size > 0 and every fold in result.folds { fold < result.bytes.size - 1 }
  }

  byte = text.last() else return Scan { bytes: [], folds: [], line: :empty }
  before = scanned(text[..text.size - 1])
  line = next_line(before.line, byte)
  if before.line is :foldable_end and byte is ' ' | '\t' {
    kept = before.bytes[..before.bytes.size - 1]
    Scan { bytes: kept + [byte], folds: before.folds + [kept.size], line }
  } else {
    Scan { bytes: before.bytes + [byte], folds: before.folds, line }
  }
}

spec fn next_line(line: Line, byte: u8) -> Line {
  match line {
    :empty | :foldable_end => if byte == '\n' {
      :empty
    } else if byte == '-' {
      :dash
    } else {
      :foldable
    }
    :dash => if byte == '\n' { :foldable_end } else if byte == '-' { :dashes } else { :foldable }
    :dashes => if byte == '\n' { :empty } else { :dashes }
    :foldable => if byte == '\n' { :foldable_end } else { :foldable }
  }
}

pub spec fn spaced(text: [u8]) -> [u8] {
  text.map(byte => if byte == '\t' { ' ' } else { byte })
}

pub spec fn original(folds: [Int], offset: Int) -> Int {
  offset + folds.count(fold => fold < offset)
}

proof fn line_is_scanned(text: [u8], start: Int, end: Int) {
  require 0 <= start < end <= text.size, every i in start..end { text[i] != '\n' }
  require scanned(text[..start]).line is :empty | :foldable_end

  spec first = scanned(text[..start + 1])
  spec whole = scanned(text[..end])
  claim whole.bytes == first.bytes + text[start + 1..end] and whole.folds == first.folds
  claim whole.line
    == if text[start] != '-' {
      :foldable
    } else if end == start + 1 {
      :dash
    } else if text[start + 1] == '-' {
      :dashes
    } else {
      :foldable
    }

  if start + 1 < end { line_is_scanned(text, start, end - 1) }
}

// Whether the last line of `text` has begun, and not with two dashes.
pub spec fn may_fold_after(text: [u8]) -> Bool {
  start = (text.find_last_where(byte => byte == '\n') else -1) + 1
  start < text.size
    and not (start + 1 < text.size and text[start] == '-' and text[start + 1] == '-')
}

// Where an offset ends up, once an LF has been put in at `at`.
pub spec fn moved(offset: Int, at: Int) -> Int {
  if offset <= at { offset } else { offset + 1 }
}

pub proof fn fold_is_undone(before: [u8], space: u8, indent: u8, after: [u8]) {
  require may_fold_after(before), space is ' ' | '\t', indent is ' ' | '\t'

  spec folded = scanned(before + ['\n', indent] + after)
  spec plain = scanned(before + [space] + after)
  claim spaced(folded.bytes) == spaced(plain.bytes)
  claim every offset: Int {
    original(folded.folds, offset) == moved(original(plain.folds, offset), before.size)
  }

  start = (before.find_last_where(byte => byte == '\n') else -1) + 1
  line_is_scanned(before, start, before.size)
  rest_is_alike(before, space, indent, after)
  prove every offset: Int {
    original(folded.folds, offset) == moved(original(plain.folds, offset), before.size)
  } by {
    offset_is_moved(before, space, indent, after, offset)
  }
}

proof fn rest_is_alike(before: [u8], space: u8, indent: u8, after: [u8]) {
  require scanned(before).line is :dash | :foldable, space is ' ' | '\t', indent is ' ' | '\t'

  spec folded = scanned(before + ['\n', indent] + after)
  spec plain = scanned(before + [space] + after)
  spec at = scanned(before).bytes.size
  claim folded.line == plain.line
    and plain.bytes.size > at + if plain.line is :foldable_end { 1 } else { 0 }
  claim folded.bytes == plain.bytes.with_item_at(at, indent) and plain.bytes[at] == space

  if after.size > 0 {
    rest_is_alike(before, space, indent, after[..after.size - 1])
  }
}

proof fn offset_is_moved(before: [u8], space: u8, indent: u8, after: [u8], offset: Int) {
  require scanned(before).line is :dash | :foldable, space is ' ' | '\t', indent is ' ' | '\t'

  spec folded = scanned(before + ['\n', indent] + after)
  spec plain = scanned(before + [space] + after)
  claim (offset <= scanned(before).bytes.size) == (original(plain.folds, offset) <= before.size)
  claim original(folded.folds, offset) == moved(original(plain.folds, offset), before.size)

  if after.size > 0 {
    rest_is_alike(before, space, indent, after[..after.size - 1])
    offset_is_moved(before, space, indent, after[..after.size - 1], offset)
  }
}
