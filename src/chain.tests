fn chain_of(digests: [Hash]) -> Chain {
  var chain = Chain.new("sales", Moment.epoch())
  for digest in digests {
    chain.add(:message(entry.Digests { message: digest, from_line: digest }), Moment.epoch())
  }

  chain
}

fn read_back(entries: [Entry]) -> Chain {
  var chain = Chain.from_line(entries[0].line())
  for next in entries[1..] { chain.add_line(next.line()) }
  chain
}

test "a chain reads back from its lines" (digests: List<Hash>) {
  chain = chain_of(digests)
  expect read_back(chain.entries) == chain
  expect chain.head().number == digests.size + 1
}

test "entries can't be left out, repeated or swapped" {
  [start, first, second] = chain_of([[1; 32], [2; 32]]).entries else panic("there are three")
  expect read_back([start, second]) fails Break.unlinked
  expect read_back([start, first, first]) fails Break.unlinked
  expect read_back([start, second, first]) fails Break.unlinked
  expect read_back([first, second]) fails Break.no_start
}

test "a chain has one start, which links to nothing" {
  start = chain_of([]).entries[0]
  linked_start = Entry.new(start.hash, Moment.epoch(), :start("legal"))
  expect read_back([start, linked_start]) fails Break.second_start
  expect read_back([linked_start]) fails Break.unlinked
}

expect Chain.from_line("nonsense\n") fails Break.damaged

// The line that would come next in this chain, to dispose of a message.
fn disposal_line(chain: Chain, message: entry.Number) -> Text {
  record = Record.dispose(entry.Disposal { message, reason: "Expired" })
  Entry.new(chain.head().hash, Moment.epoch(), record).line()
}

test "a disposal is of an earlier message, and is its only one" {
  var chain = chain_of([[1; 32], [2; 32]])
  expect chain.add_line(disposal_line(chain, each(3, Int.max_value()))) fails Break.no_message

  chain.add_line(disposal_line(chain, 2))
  expect chain.is_disposed == [false, true] and chain.message_count() == 2
  expect chain.add_line(disposal_line(chain, 2)) fails Break.second_disposal
  expect read_back(chain.entries) == chain
}
