import ./entry { Digests, Disposal }

const now = Moment.epoch()

fn add_message(edit chain: Chain, content: u8) {
  chain.add(:message(Digests { message: [content; 32], from_line: [0; 32] }), now)
}

test "a chain anchors each other head once, and never its own" {
  var sales = Chain.new("sales", now)
  heads = [sales.head(), Chain.new("legal", now).head(), Chain.new("board", now).head()]
  add(edit sales, heads, now)
  add(edit sales, heads, now)
  expect sales.entries.map(entry => entry.record)
    == [:start("sales"), :anchor(heads[1]), :anchor(heads[2])]
}

test "a new mailbox or new mail makes an anchor due, but a new anchor doesn't" {
  var sales = Chain.new("sales", now), legal = Chain.new("legal", now)
  expect is_due(sales, legal)
  add(edit sales, [legal.head()], now)
  expect not is_due(sales, legal)

  add(edit legal, [sales.head()], now)
  expect not is_due(sales, legal)
  add_message(edit legal, 1)
  expect is_due(sales, legal)
}

test "a disposal makes an anchor due" {
  var sales = Chain.new("sales", now), legal = Chain.new("legal", now)
  add_message(edit legal, 1)
  add(edit sales, [legal.head()], now)
  expect not is_due(sales, legal)
  legal.add(:dispose(Disposal { message: 1, reason: "Expired" }), now)
  expect is_due(sales, legal)
}

fn chain_of(contents: [u8]) -> Chain {
  var chain = Chain.new("sales", now)
  for content in contents { add_message(edit chain, content) }
  chain
}

fn anchor_of(contents: [u8], holder: Name) -> Anchor {
  Anchor { holder, at: 2, head: chain_of(contents).head() }
}

test "a fork is placed between the last anchor that matches and the first that doesn't" {
  late = anchor_of([1, 2, 3, 4], "legal")
  middle = anchor_of([1, 2, 3], "board")
  early = anchor_of([1], "legal")
  unrelated = Anchor { holder: "board", at: 3, head: Chain.new("legal", now).head() }
  held = [late, unrelated, early, middle]

  expect find_fork(chain_of([1, 2, 3, 4, 5]), held) is none
  expect find_fork(chain_of([1, 2, 3, 9]), held) == :forked(5, late)
  expect find_fork(chain_of([1, 9, 3, 4]), held) == :forked(3, middle)
  expect find_fork(chain_of([9]), held) == :forked(1, early)
  expect find_fork(chain_of([1, 2]), held) == :cut_short(4, middle)
}

test "one mailbox's true anchor doesn't excuse another's mismatch" {
  honest = anchor_of([1], "legal")
  expect find_fork(chain_of([9]), [anchor_of([9], "board"), honest]) == :forked(1, honest)
}

test "a chain can't vouch for itself" {
  expect last_match(chain_of([1, 2]), [anchor_of([1, 2], "sales"), anchor_of([1], "legal")]) == 2
}
