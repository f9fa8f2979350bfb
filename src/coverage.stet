// Compares a mail file with the chain that covers it. The chain's messages have to be the file's
// first ones, in the same order. One that's disposed of may have its placeholder there instead.
import ./chain { Chain, has_disposal }
import ./entry { Digests, Disposal, Entry, Number }
import ./placeholder
import ./problems { MailChange, Problem }

// Returns the first archived message that isn't in its place in `found`. `quotable` has the indexes
// of those that quoting applies to, and `excused` the numbers of any that aren't to be blamed.
pub fn first_change(
  chain: Chain,
  found: [Digests],
  quotable: Set<Size>,
  excused: Set<Number> = Set(),
) -> Problem? {
  claim if excused.is_empty() { (result is none) == is_covered(chain, found) }
  claim if result is some(problem) {
    problem is :mail_changed(_, number, _)
      and not is_blameless(number - 1, chain, found, excused)
      and every i in 0..number - 1 { is_blameless(i, chain, found, excused) }
  } else {
    every i in 0..archived(chain.entries).size { is_blameless(i, chain, found, excused) }
  }

  reasons = chain.reasons()
  var count: Size = 0
  for index, entry in chain.entries {
    invariant count == archived(chain.entries[..index]).size
    invariant every i in 0..count { is_blameless(i, chain, found, excused) }

    :message(digests) = entry.record else continue
    if change(digests, found.get(count), quotable.has(count)) is some(how)
        and not is_erased(found, count + 1, reasons)
        and not excused.has(count + 1) {
      return :mail_changed(index + 1, count + 1, how)
    }

    count += 1
  }

  none
}

// The messages whose placeholders only a disposal below the chain's break accounts for. One that
// the chain itself disposed of has to give the reason that's there.
pub fn erased_below_break(chain: Chain, found: [Digests], disposals: [Disposal]) -> Set<Number> {
  claim every number: Number {
    result.has(number)
      == (number <= found.size
        and not has_disposal(chain.entries, number)
        and any disposal in disposals {
          disposal.message == number and is_placeholder(found[number - 1], disposal)
        })
  }

  reasons = chain.reasons()
  var erased = Set<Number>()
  for disposal in disposals {
    digests = found.get(disposal.message - 1) else continue
    if not reasons.has(disposal.message)
        and placeholder.matches(digests, disposal.message, disposal.reason) {
      erased.add(disposal.message)
    }
  }

  erased
}

// How many disposed messages don't have their placeholders yet, in mail that has no change.
pub fn count_unerased(chain: Chain, found: [Digests]) -> Size {
  reasons = chain.reasons()
  var index: Size = 0, count: Size = 0
  for entry in chain.entries {
    :message(digests) = entry.record else continue

    // Whatever differs from its entry is a placeholder, which is slow to digest again.
    if reasons.has(index + 1)
        and found[index] == digests
        and not is_erased(found, index + 1, reasons) {
      count += 1
    }

    index += 1
  }

  count
}

fn is_erased(found: [Digests], number: Number, reasons: Map<Number, Str>) -> Bool {
  reasons.get(number) is some(reason)
    and found.get(number - 1) is some(digests)
    and placeholder.matches(digests, number, reason)
}

pub spec fn is_covered(chain: Chain, found: [Digests]) -> Bool {
  archived(chain.entries).size <= found.size
    and every i in 0..archived(chain.entries).size { may_be_at(i, chain, found[i]) }
}

spec fn is_blameless(index: Int, chain: Chain, found: [Digests], excused: Set<Number>) -> Bool {
  0 <= index
    and (excused.has(index + 1) or (index < found.size and may_be_at(index, chain, found[index])))
}

// Whether `found` is the message with this index, or its placeholder once it has a disposal.
spec fn may_be_at(index: Int, chain: Chain, found: Digests) -> Bool {
  0 <= index < archived(chain.entries).size
    and (found == archived(chain.entries)[index] or any entry in chain.entries {
      entry.record is :dispose(disposal)
        and disposal.message == index + 1
        and is_placeholder(found, disposal)
    })
}

// A placeholder gives its disposal's own reason, or none.
spec fn is_placeholder(found: Digests, disposal: Disposal) -> Bool {
  found == placeholder.digests(disposal.message, disposal.reason)
    or found == placeholder.bare_digests(disposal.message)
}

pub spec fn archived(entries: [Entry]) -> [Digests] {
  entries.flat_map(entry => if entry.record is :message(digests) { [digests] } else { [] })
}

fn change(expected: Digests, found: Digests?, is_quotable: Bool) -> MailChange? {
  now = found else return :missing
  if now.message != expected.message { return :altered }
  if now.from_line == expected.from_line { return none }

  // That digest may cover the message's quoting too, and doesn't show which has changed.
  if is_quotable { :altered } else { :from_line_altered }
}
