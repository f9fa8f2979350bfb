// One entry of a chain, and the line that stands for it in a journal:
//
//     HASH LINK TIME start NAME
//     HASH LINK TIME message DIGEST DIGEST
//     HASH LINK TIME anchor NAME NUMBER HASH
//     HASH LINK TIME dispose NUMBER REASON
//
// The first HASH is the SHA-256 of the rest of the line, after the space and without the LF.
import codec
import sha256
import time

pub type Hash = [u8; 32]

// As long as Linux lets an argument be.
const max_name_bytes = 128 << 10

// No entry's line is longer. Without a name, it takes about a thousand bytes at most.
pub const max_line_bytes = max_name_bytes + 1000

// A mailbox's name, which is one word of a line.
pub type Name = Text where is_name(it), "has to be one word"

// Why a message was disposed of, which is the rest of a line.
pub type Reason = Text
  where is_reason(it), "has to be 1 to 200 characters, not blank, and with no control character"

// An entry's place in its chain, which is also its line in the journal, or a message's place in its
// mailbox.
pub type Number = Int where it >= 1

// The last entry that a mailbox's chain had at some time.
pub data Head { mailbox: Name, number: Number, hash: Hash }

// The SHA-256 of a message's canonical form, and of the From line above it in the mbox file. For
// some messages, `from_line` covers the file's quoting too (see `digesting`).
pub data Digests { message: Hash, from_line: Hash }

pub data Disposal { message: Number, reason: Reason }

pub type Record = start(Name) | message(Digests) | anchor(Head) | dispose(Disposal)

pub type Entry {
  pub readonly hash: Hash,
  pub readonly link: Hash,
  pub readonly written_at: Moment,
  pub readonly record: Record,
}
  claim @hash == sha256.sha256(hashed_text(@link, @written_at, @record))

pub fn Entry.new(link: Hash, written_at: Moment, take record: Record) -> Entry {
  claim result.link == link and result.written_at == written_at and result.record == old record

  Entry { hash: sha256.sha256(hashed_text(link, written_at, record)), link, written_at, record }
}

pub fn Entry.line(self) -> Text {
  "{codec.hex(@hash)} {hashed_text(@link, @written_at, @record)}\n"
}

// Reads a line, with its LF. Returns none unless it's exactly what `Entry.line` writes, which
// includes having the right hash.
pub fn parse(line: [u8]) -> Entry? {
  claim if result is some(entry) { entry.line().bytes == line }

  words = (try line.utf8()).trim_suffix("\n").split(' ').list()
  [_, link, written_at, ..] = words else return none
  entry = Entry.new(try parse_hash(link), try time.parse(written_at), try parse_record(words[3..]))
  if entry.line().bytes == line { entry } else { none }
}

fn is_name(text: Str) -> Bool {
  1 <= text.size <= max_name_bytes
    and text.char_list().all(c => not c.is_space() and not c.is_unsafe_to_print())
}

fn is_reason(text: Str) -> Bool {
  not text.is_blank()
    and text.char_count() <= 200
    and text.char_list().all(c => not c.is_unsafe_to_print())
}

fn hashed_text(link: Hash, written_at: Moment, record: Record) -> Text {
  details = match record {
    :start(name) => "start {name}"
    :message(digests) => "message {codec.hex(digests.message)} {codec.hex(digests.from_line)}"
    :anchor(head) => "anchor {head.mailbox} {head.number} {codec.hex(head.hash)}"
    :dispose(disposal) => "dispose {disposal.message} {disposal.reason}"
  }

  "{codec.hex(link)} {time.format(written_at)} {details}"
}

fn parse_record(words: [Str]) -> Record? {
  match words {
    ["start", name] => :start(try Name.of(name))
    ["message", message, from_line] =>
      :message(Digests { message: try parse_hash(message), from_line: try parse_hash(from_line) })
    ["anchor", name, number, hash] => :anchor(Head {
      mailbox: try Name.of(name),
      number: try Number.of(try number.to_int()),
      hash: try parse_hash(hash),
    })
    ["dispose", number, ..] => :dispose(Disposal {
      message: try Number.of(try number.to_int()),
      reason: try Reason.of(words[2..].join(" ")),
    })
    else => none
  }
}

fn parse_hash(word: Str) -> Hash? {
  bytes = try codec.from_hex(word)
  var hash: Hash = [0; 32]
  if bytes.size != hash.size { return none }
  for at, byte in bytes { hash[at] = byte }
  hash
}
