import system { FakeDisk }
import ./entry { Digests }

with Fs, Disk, FileInfo, FileControl = FakeDisk.new()

fn saved_chain() -> Chain {
  var chain = Chain.new("sales", Moment.epoch())
  io.make_folders("sales")
  create("sales", chain)
  chain.add(:message(Digests { message: [1; 32], from_line: [2; 32] }), Moment.epoch())
  save("sales", chain)
  chain
}

test "a saved journal reads back" {
  chain = saved_chain()
  expect read(open("sales")) == Journal { chain, broken_by: none }
}

test "reading stops at a line that was cut short" {
  _ = saved_chain()
  whole = io.read("sales/journal")
  io.save("sales/journal", whole[..whole.size - each(1, 2, 100)])
  expect read(open("sales"))
    == Journal { chain: Chain.new("sales", Moment.epoch()), broken_by: :damaged }
}

test "an empty journal has no chain" {
  _ = saved_chain()
  io.save("sales/journal", "")
  expect read(open("sales")) == Journal { chain: none, broken_by: :no_start }
}

test "a line that's too long for an entry is damage, and isn't read to its end" {
  chain = each(none, some(saved_chain()))
  start = if chain is none { [] } else { io.read("sales/journal") }
  Fs.files["sales/journal"] = start + List.filled(4 << 20, u8(0))
  expect read(open("sales")) == Journal { chain, broken_by: :damaged }
  expect Disk.read_at_yielding.calls.map(call => call.args.at).max() is some(at) and at < 1 << 20
}

test "an anchor of a peer with the longest name reads back" {
  name = "n".repeat(128 << 10)
  expect entry.Name.of("{name}n") is none

  var chain = saved_chain()
  head = entry.Head { mailbox: name, number: Int.max_value(), hash: [1; 32] }
  chain.add(:anchor(head), Moment.epoch())
  save("sales", chain)
  expect read(open("sales")) == Journal { chain, broken_by: none }
}
