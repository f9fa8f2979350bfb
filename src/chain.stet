// A mailbox's hash chain. It begins with the mailbox's name, and can only grow.
import ./entry { Entry, Hash, Head, Name, Number, Record }

const first_link: Hash = [0; 32]

// `is_disposed` has an item for each message, in order.
pub type Chain {
  pub readonly name: Name,
  pub readonly entries: List<Entry>,
  pub readonly is_disposed: List<Bool> = [],
}
  claim @entries.size > 0

  // The name is the one in the first entry, so every later hash covers it. There's no other start.
  claim @entries[0].record == :start(@name) and @entries[0].link == first_link
  claim every i in 1..@entries.size { @entries[i].record is not :start(_) }

  // Each entry's link equals the hash of the entry before it.
  claim every i in 1..@entries.size { @entries[i].link == @entries[i - 1].hash }

  claim @is_disposed.size == count_messages(@entries)
  claim every i in 0..@is_disposed.size { @is_disposed[i] == has_disposal(@entries, i + 1) }

  // Each disposal is of a message that's earlier in the chain, and isn't disposed of already.
  claim every i in 0..@entries.size {
    if @entries[i].record is :dispose(disposal) {
      disposal.message <= count_messages(@entries[..i])
        and not has_disposal(@entries[..i], disposal.message)
    }
  }

  // No entry is ever changed or dropped.
  claim every method { @name == old @name and (old @entries).is_prefix_of(@entries) }

// Why a line of a journal can't be the chain's next entry.
pub table Break   | message: Str {
  damaged         | "the entry is damaged, or doesn't match its own hash"
  unlinked        | "its link isn't the hash of the entry before it"
  no_start        | "the journal doesn't begin with a start entry"
  second_start    | "it's a second start entry"
  no_message      | "it disposes of a message that isn't earlier in the chain"
  second_disposal | "it disposes of a message that's disposed of already"
}

pub fn Chain.new(name: Name, now: Moment) -> Chain {
  Chain { name, entries: [Entry.new(first_link, now, :start(name))] }
}

pub fn Chain.head(self) -> Head {
  claim @has(result) and result.number == @entries.size

  Head { mailbox: @name, number: @entries.size, hash: @entries[@entries.size - 1].hash }
}

// Whether this chain has, or once had, that head.
pub fn Chain.has(self, head: Head) -> Bool {
  claim result
    == (head.mailbox == @name
      and head.number <= @entries.size
      and @entries[head.number - 1].hash == head.hash)

  head.mailbox == @name and @entries.get(head.number - 1)?.hash == head.hash
}

pub fn Chain.add(edit self, take record: Record, now: Moment) {
  require @refusal(record) is none
  claim @entries.size == (old @entries).size + 1
    and @entries[@entries.size - 1].record == old record

  @push(Entry.new(@head().hash, now, record))
}

// Begins a chain from a journal's first line.
pub fn Chain.from_line(line: [u8]) -> Chain {
  claim if succeeds {
    result.entries.size == 1 and result.entries[0].line().bytes == line
  }

  first = entry.parse(line) else fail Break.damaged
  :start(name) = first.record else fail Break.no_start
  if first.link != first_link { fail Break.unlinked }
  Chain { name, entries: [first] }
}

// Continues the chain with a journal's next line.
pub fn Chain.add_line(edit self, line: [u8]) {
  claim @entries.size == (old @entries).size + if succeeds { 1 } else { 0 }
  claim if succeeds { @entries[@entries.size - 1].line().bytes == line }

  next = entry.parse(line) else fail Break.damaged
  if next.link != @head().hash { fail Break.unlinked }
  if @refusal(next.record) is some(why) { fail why }
  @push(next)
}

// Why this record can't be the chain's next, if it can't.
pub fn Chain.refusal(self, record: Record) -> Break? {
  match record {
    :start(_) => :second_start
    :message(_) | :anchor(_) => none
    :dispose(disposal) if disposal.message > @message_count() => :no_message
    :dispose(disposal) => if @is_disposed[disposal.message - 1] { :second_disposal } else { none }
  }
}

fn Chain.push(edit self, take next: Entry) {
  proved require next.link == @head().hash and @refusal(next.record) is none
  claim @entries == old @entries + [old next]

  match next.record {
    :message(_) => @is_disposed.push(false)
    :dispose(disposal) => @is_disposed[disposal.message - 1] = true
    :start(_) | :anchor(_) => {}
  }

  @entries.push(next)
}

pub fn Chain.message_count(self) -> Size { @is_disposed.size }

// Why each disposed message was disposed of, by its number.
pub fn Chain.reasons(self) -> Map<Number, Str> {
  claim every number: Number { result.has(number) == has_disposal(@entries, number) }
  claim every number: Number {
    if result.get(number) is some(reason) { has_reason(@entries, number, reason) }
  }

  claim every entry in @entries {
    if entry.record is :dispose(disposal) { result.get(disposal.message) == disposal.reason[..] }
  }

  var found = Map<Number, Str>()
  for entry in @entries {
    if entry.record is :dispose(disposal) { found[disposal.message] = disposal.reason }
  }

  found
}

pub spec fn count_messages(entries: [Entry]) -> Int {
  entries.count(entry => entry.record is :message(_))
}

pub spec fn has_disposal(entries: [Entry], message: Int) -> Bool {
  any entry in entries {
    entry.record is :dispose(disposal) and disposal.message == message
  }
}

pub spec fn has_reason(entries: [Entry], message: Int, reason: Str) -> Bool {
  any entry in entries {
    entry.record is :dispose(disposal) and disposal.message == message and disposal.reason == reason
  }
}

// Whether no entry of one chain has the same hash as a different entry at that place in the other.
pub spec fn has_no_collision(one: Chain, other: Chain) -> Bool {
  every i in 0..min(one.entries.size, other.entries.size) {
    if one.entries[i].hash == other.entries[i].hash { one.entries[i] == other.entries[i] }
  }
}

// A head pins down every entry up to it.
pub proof fn same_head_same_history(one: Chain, other: Chain, head: Head, index: Int) {
  require has_no_collision(one, other), one.has(head), other.has(head), 0 <= index < head.number
  claim one.entries[index] == other.entries[index]
  decreases head.number - index

  if index + 1 < head.number { same_head_same_history(one, other, head, index + 1) }
}

// A head's hash pins down the mailbox's name too, so a renamed chain can't have that hash.
pub proof fn same_hash_same_name(one: Chain, other: Chain, index: Int) {
  require has_no_collision(one, other), 0 <= index < min(one.entries.size, other.entries.size)
  require one.entries[index].hash == other.entries[index].hash
  claim one.name == other.name

  if index > 0 { same_hash_same_name(one, other, index - 1) }
}
