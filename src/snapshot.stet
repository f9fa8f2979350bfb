// A mail file as it was at one moment.
//
// A delivery under a lock file can't be kept out, and one that fails cuts the file back to its old
// size. The next then writes other bytes in the same place. So while one may be at work, the end of
// the file is copied, and only the mail before its last message is read from the file itself.
import io
import ./from_lines

// - `tail`: the copy of its last bytes.
// - `settled`: how many of those come before its last message, and the empty lines above that.
pub type Snapshot {
  pub readonly file: read io.File,
  pub readonly size: Size,
  tail: List<u8> = [],
  settled: Size = 0,
}

const chunk_bytes = 64 << 10
const min_tail_bytes = 4 << 10

// The first `size` bytes of a file that no delivery is at work on.
pub fn of_still(file: io.File, size: Size) -> Snapshot { Snapshot { file, size } }

// The first `size` bytes of a file that one may be, or as many of them as it still has.
pub fn of_changing(file: io.File, size: Size) -> Snapshot {
  var count = min_tail_bytes
  loop {
    start = max(size - count, 0)
    var tail = List.filled(size - start, u8(0))
    tail.truncate(file.read_at(start, edit tail))

    // One read could have had its start from one delivery, and its end from the next.
    tail.truncate(matching_size(file, start, tail))
    settled = tail[..from_lines.find(tail).last() else 0].trim_end().size
    if settled > 0 or start == 0 {
      return Snapshot { file, size: start + tail.size, tail, settled }
    }

    count *= 2
  }
}

pub fn Snapshot.read(self, start: Size, end: Size) -> List<u8> {
  require start <= end <= @size

  tail_start = @tail_start()
  if start >= tail_start { return copy @tail[start - tail_start..end - tail_start] }

  var bytes = @file.read_exact(start, min(end, tail_start) - start) else fail @file.error(:changed)
  if end > tail_start { bytes.extend(@tail[..end - tail_start]) }
  bytes
}

// Returns the next piece before `end`, and moves past it.
pub fn Snapshot.next(self, edit at: Size, end: Size) -> List<u8>? {
  if at >= end { return none }
  start = replace(edit at, min(at + chunk_bytes, end))
  @read(start, at)
}

// Whether more than the last message has been taken back since, as when a delivery's text had a
// From line that it didn't quote. What was read may then be from two deliveries.
pub fn Snapshot.is_stale(self) -> Bool {
  matching_size(@file, @tail_start(), @tail[..@settled]) < @settled
}

fn Snapshot.tail_start(self) -> Size { @size - @tail.size }

// How many of these bytes the file has at `start`, before one that differs.
fn matching_size(file: io.File, start: Size, bytes: [u8]) -> Size {
  var size: Size = 0
  for expected in bytes.chunks(chunk_bytes) {
    var found = List.filled(expected.size, u8(0))
    found.truncate(file.read_at(start + size, edit found))
    if found != expected {
      var same: Size = 0
      while found.get(same) == expected[same] { same += 1 }
      return size + same
    }

    size += expected.size
  }

  size
}
