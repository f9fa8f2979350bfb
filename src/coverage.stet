// Compares a mail file with the chain that covers it. The chain's messages have to be the file's
// first ones, in the same order.
import ./chain { Chain }
import ./entry { Digests, Entry }
import ./problems { MailChange, Problem }

// Returns the first archived message that isn't in its place in `found`. `quotable` has the indexes
// of those that quoting applies to.
pub fn first_change(chain: Chain, found: [Digests], quotable: Set<Size>) -> Problem? {
  claim (result is none) == archived(chain.entries).is_prefix_of(found)
  claim if result is some(problem) { problem is :mail_changed(_, _, _) }

  var count: Size = 0
  for index, entry in chain.entries {
    invariant count <= found.size and archived(chain.entries[..index]) == found[..count]

    :message(digests) = entry.record else continue
    if change(digests, found.get(count), quotable.has(count)) is some(how) {
      return :mail_changed(index + 1, count + 1, how)
    }

    count += 1
  }

  none
}

pub spec fn archived(entries: [Entry]) -> [Digests] {
  entries.flat_map(entry => if entry.record is :message(digests) { [digests] } else { [] })
}

fn change(expected: Digests, found: Digests?, is_quotable: Bool) -> MailChange? {
  now = found else return :missing
  if now.message != expected.message { return :altered }
  if now.from_line == expected.from_line { return none }

  // That digest may cover the message's quoting too, and doesn't show which has changed.
  if is_quotable { :altered } else { :from_line_altered }
}
