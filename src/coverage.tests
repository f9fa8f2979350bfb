fn digests(message: u8, from_line: u8 = 0) -> Digests {
  Digests { message: [message; 32], from_line: [from_line; 32] }
}

test "the first message that differs from its entry is reported" {
  var chain = Chain.new("sales", Moment.epoch())
  chain.add(:message(digests(1)), Moment.epoch())
  chain.add(:anchor(Chain.new("legal", Moment.epoch()).head()), Moment.epoch())
  chain.add(:message(digests(2)), Moment.epoch())

  expect compare(chain, [digests(1), digests(2)], Set()) == :covered(0)
  expect compare(chain, [digests(1), digests(2), digests(3)], Set()) == :covered(0)
  expect compare(chain, [digests(2), digests(1)], Set()) == :changed(:mail_changed(2, 1, :altered))
  expect compare(chain, [digests(1), digests(2, 9)], Set())
    == :changed(:mail_changed(4, 2, :from_line_altered))
  expect compare(chain, [digests(1), digests(2, 9)], Set.of([1]))
    == :changed(:mail_changed(4, 2, :altered))
  expect compare(chain, [digests(1)], Set()) == :changed(:mail_changed(4, 2, :missing))
}
