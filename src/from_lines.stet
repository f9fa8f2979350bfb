// The lines that start the messages of an mbox file.
import extra/mbox

// The longest line that mail may have, by RFC 5322, with its ending.
pub const max_line_bytes = 1000

// Where each such line begins in a piece of a file. Its first line doesn't count, since that may
// not be whole.
pub fn find(text: [u8]) -> List<Size> {
  var found = List<Size>(), start: Size = 0
  while text[start..].find_bytes("\nFrom ") is some(skipped) {
    start += skipped + 1
    if starts_message(text[start..start + text[start..].find_or_end('\n')]) { found.push(start) }
  }

  found
}

// `line` has no LF. A lone CR in it is like any other character, though the mbox reader refuses
// one.
pub fn starts_message(line: [u8]) -> Bool {
  is_separator(line) or is_separator(line.trim_end_chars("\r").replace("\r", "_"))
}

fn is_separator(line: [u8]) -> Bool {
  not (mbox.parse(line + ['\n']) catch mbox.FormatError(_) { [] }).is_empty()
}
