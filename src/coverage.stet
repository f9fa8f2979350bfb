// Compares a mail file with the chain that covers it. The chain's messages have to be the file's
// first ones, in the same order. One that's disposed of may have its placeholder there instead.
import ./chain { Chain }
import ./entry { Digests, Entry, Number }
import ./placeholder
import ./problems { MailChange, Problem }

// Returns the first archived message that isn't in its place in `found`. `quotable` has the indexes
// of those that quoting applies to.
pub fn first_change(chain: Chain, found: [Digests], quotable: Set<Size>) -> Problem? {
  claim (result is none) == is_covered(chain, found)
  claim if result is some(problem) { problem is :mail_changed(_, _, _) }

  reasons = chain.reasons()
  var count: Size = 0
  for index, entry in chain.entries {
    invariant count <= found.size and count == archived(chain.entries[..index]).size
    invariant every i in 0..count { may_be_at(i, chain, found[i]) }

    :message(digests) = entry.record else continue
    if change(digests, found.get(count), quotable.has(count)) is some(how)
        and not is_erased(found, count + 1, reasons) {
      return :mail_changed(index + 1, count + 1, how)
    }

    count += 1
  }

  none
}

// How many disposed messages don't have their placeholders yet, in mail that has no change.
pub fn count_unerased(chain: Chain, found: [Digests]) -> Size {
  reasons = chain.reasons()
  var index: Size = 0, count: Size = 0
  for entry in chain.entries {
    :message(digests) = entry.record else continue

    // Whatever differs from its entry is a placeholder, which is slow to digest again.
    if reasons.has(index + 1)
        and found[index] == digests
        and not is_erased(found, index + 1, reasons) {
      count += 1
    }

    index += 1
  }

  count
}

fn is_erased(found: [Digests], number: Number, reasons: Map<Number, Str>) -> Bool {
  reasons.get(number) is some(reason)
    and found.get(number - 1) is some(digests)
    and placeholder.matches(digests, number, reason)
}

pub spec fn is_covered(chain: Chain, found: [Digests]) -> Bool {
  archived(chain.entries).size <= found.size
    and every i in 0..archived(chain.entries).size { may_be_at(i, chain, found[i]) }
}

// Whether `found` is the message with this index, or its placeholder once it has a disposal. That
// gives the disposal's own reason, or none.
spec fn may_be_at(index: Int, chain: Chain, found: Digests) -> Bool {
  0 <= index < archived(chain.entries).size
    and (found == archived(chain.entries)[index] or any entry in chain.entries {
      entry.record is :dispose(disposal)
        and disposal.message == index + 1
        and (found == placeholder.digests(index + 1, disposal.reason)
          or found == placeholder.bare_digests(index + 1))
    })
}

pub spec fn archived(entries: [Entry]) -> [Digests] {
  entries.flat_map(entry => if entry.record is :message(digests) { [digests] } else { [] })
}

fn change(expected: Digests, found: Digests?, is_quotable: Bool) -> MailChange? {
  now = found else return :missing
  if now.message != expected.message { return :altered }
  if now.from_line == expected.from_line { return none }

  // That digest may cover the message's quoting too, and doesn't show which has changed.
  if is_quotable { :altered } else { :from_line_altered }
}
