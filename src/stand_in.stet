// What the MIME parser is given in place of a message. Folds are taken out and each tab is a space,
// so how a header is folded can't affect where the parser finds a header's end or a boundary.
//
// Only the parser knows which lines are headers, so a body's lines are treated alike. That does no
// harm, since just the parser's offsets are used.
part stand_in_proofs

// `folds` has the offset in `bytes` of each indent whose LF was taken out.
pub type StandIn { pub readonly bytes: List<u8>, pub readonly folds: List<Size> }
  claim @folds.is_sorted()

// The lines of `message` have to end in LF alone.
pub fn of(message: [u8]) -> StandIn {
  claim result.bytes == spaced(scanned(message).bytes)
    and result.folds.map(fold => Int(fold)) == scanned(message).folds

  var bytes = List<u8>(), folds = List<Size>(), copied: Size = 0, start: Size = 0, may_fold = false
  bytes.reserve(message.size)
  while start < message.size {
    invariant copied <= start <= message.size and folds.is_sorted()
    invariant if may_fold { copied < start }
    invariant bytes + message[copied..start] == scanned(message[..start]).bytes
    invariant folds.map(fold => Int(fold)) == scanned(message[..start]).folds
    invariant start == message.size
      or scanned(message[..start]).line == if may_fold { :foldable_end } else { :empty }

    end = start + message[start..].find_or_end('\n')
    line = message[start..end]
    proof if start < end { line_is_scanned(message, start, end) }
    if may_fold and line.first() is some(' ' | '\t') {
      bytes.extend(message[copied..start - 1])
      copied = start
      folds.push(bytes.size)
    }

    // An empty line ends a header, and one that begins with two dashes may be a boundary.
    may_fold = not line.is_empty() and not line.starts_with("--")
    start = min(end + 1, message.size)
  }

  bytes.extend(message[copied..])
  for edit byte in bytes {
    byte = if byte == '\t' { ' ' } else { byte }
  }

  StandIn { bytes, folds }
}

// The offset in the message that corresponds to this one in `bytes`.
pub fn StandIn.original_offset(self, offset: Size) -> Size {
  claim result == original(@folds.map(fold => Int(fold)), offset)

  offset + @folds.partition_point(fold => fold < offset)
}
