import ./entry { Digests }

const now = Moment.epoch()

fn add_message(edit chain: Chain, content: u8) {
  chain.add(:message(Digests { message: [content; 32], from_line: [0; 32] }), now)
}

test "a chain anchors each other head once, and never its own" {
  var sales = Chain.new("sales", now)
  heads = [sales.head(), Chain.new("legal", now).head(), Chain.new("board", now).head()]
  add(edit sales, heads, now)
  add(edit sales, heads, now)
  expect sales.entries.map(entry => entry.record)
    == [:start("sales"), :anchor(heads[1]), :anchor(heads[2])]
}

test "a new mailbox or new mail makes an anchor due, but a new anchor doesn't" {
  var sales = Chain.new("sales", now), legal = Chain.new("legal", now)
  expect is_due(sales, legal)
  add(edit sales, [legal.head()], now)
  expect not is_due(sales, legal)

  add(edit legal, [sales.head()], now)
  expect not is_due(sales, legal)
  add_message(edit legal, 1)
  expect is_due(sales, legal)
}
