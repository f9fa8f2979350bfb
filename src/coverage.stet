// Compares a mail file with the chain that covers it. The chain's messages have to be the file's
// first ones, in the same order. One that's disposed of may have its placeholder there instead.
import ./chain { Chain, has_disposal, has_reason }
import ./entry { Digests, Disposal, Entry, Number }
import ./placeholder
import ./problems { MailChange, Problem }

// - `covered`: every archived message is accounted for. It says how many disposed messages don't
//   have their placeholders yet.
// - `changed`: the first one that isn't.
pub type Outcome = covered(unerased_count: Size) | changed(Problem)

// `quotable` has the indexes of the messages in `found` that quoting applies to. If the chain's
// journal is broken, `stray` may have the disposals that are below the break.
pub fn compare(
  chain: Chain,
  found: [Digests],
  quotable: Set<Size>,
  stray: [Disposal] = [],
) -> Outcome {
  claim if stray.is_empty() { (result is :covered(_)) == is_covered(chain, found) }
  claim if result is :changed(problem) {
    problem is :mail_changed(_, number, _)
      and not is_blameless(number - 1, chain, found, stray)
      and every i in 0..number - 1 { is_blameless(i, chain, found, stray) }
  } else {
    every i in 0..archived(chain.entries).size { is_blameless(i, chain, found, stray) }
  }

  reasons = reasons_in_force(chain, found, stray)
  var count: Size = 0, unerased_count: Size = 0
  for index, entry in chain.entries {
    invariant count == archived(chain.entries[..index]).size
    invariant every i in 0..count { is_blameless(i, chain, found, stray) }

    :message(digests) = entry.record else continue
    number = count + 1
    if not is_erased(found, number, reasons) {
      if change(digests, found.get(count), quotable.has(count)) is some(how) {
        return :changed(:mail_changed(index + 1, number, how))
      }

      if reasons.has(number) { unerased_count += 1 }
    }

    count += 1
  }

  :covered(unerased_count)
}

// The reason that each disposed message's placeholder has to give. If the chain itself disposed of
// it, that's the reason there. Otherwise it's a stray disposal's, and of several, one that fits.
fn reasons_in_force(chain: Chain, found: [Digests], stray: [Disposal]) -> Map<Number, Str> {
  claim are_on_record(result, chain, stray) and fit_if_any_does(result, chain, found, stray)

  var reasons = chain.reasons()
  for index, disposal in stray {
    invariant are_on_record(reasons, chain, stray)

    // A reason that fits is never replaced.
    invariant fit_if_any_does(reasons, chain, found, stray[..index])

    is_in_chain = chain.is_disposed.get(disposal.message - 1) == true
    if not is_in_chain and not is_erased(found, disposal.message, reasons) {
      reasons[disposal.message] = disposal.reason
    }
  }

  reasons
}

fn is_erased(found: [Digests], number: Number, reasons: Map<Number, Str>) -> Bool {
  claim result == gives_reason(found, number, reasons)

  reasons.get(number) is some(reason)
    and found.get(number - 1) is some(digests)
    and placeholder.matches(digests, number, reason)
}

pub spec fn is_covered(chain: Chain, found: [Digests]) -> Bool {
  archived(chain.entries).size <= found.size
    and every i in 0..archived(chain.entries).size { may_be_at(i, chain, found[i]) }
}

// A stray disposal accounts for its own placeholder, unless the chain has a disposal of that
// message.
spec fn is_blameless(index: Int, chain: Chain, found: [Digests], stray: [Disposal]) -> Bool {
  0 <= index < found.size
    and (may_be_at(index, chain, found[index])
      or (not has_disposal(chain.entries, index + 1) and any disposal in stray {
        disposal.message == index + 1 and is_placeholder(found[index], index + 1, disposal.reason)
      }))
}

// Whether `reasons` has each of the chain's own, and no others but those of stray disposals.
spec fn are_on_record(reasons: Map<Number, Str>, chain: Chain, stray: [Disposal]) -> Bool {
  (every entry in chain.entries {
    if entry.record is :dispose(disposal) { reasons.get(disposal.message) == disposal.reason[..] }
  })
    and every number: Number {
      if reasons.get(number) is some(reason) {
        has_reason(chain.entries, number, reason)
          or (not has_disposal(chain.entries, number)
            and any disposal in stray { disposal.message == number and disposal.reason == reason })
      }
    }
}

// Whether each placeholder that a stray disposal accounts for has its reason in `reasons`.
spec fn fit_if_any_does(
  reasons: Map<Number, Str>,
  chain: Chain,
  found: [Digests],
  stray: [Disposal],
) -> Bool {
  every disposal in stray {
    if not has_disposal(chain.entries, disposal.message)
        and disposal.message <= found.size
        and is_placeholder(found[disposal.message - 1], disposal.message, disposal.reason) {
      gives_reason(found, disposal.message, reasons)
    }
  }
}

spec fn gives_reason(found: [Digests], number: Number, reasons: Map<Number, Str>) -> Bool {
  number <= found.size
    and reasons.get(number) is some(reason)
    and is_placeholder(found[number - 1], number, reason)
}

// Whether `found` is the message with this index, or its placeholder once it has a disposal.
spec fn may_be_at(index: Int, chain: Chain, found: Digests) -> Bool {
  0 <= index < archived(chain.entries).size
    and (found == archived(chain.entries)[index] or any entry in chain.entries {
      entry.record is :dispose(disposal)
        and disposal.message == index + 1
        and is_placeholder(found, disposal.message, disposal.reason)
    })
}

// A placeholder gives its disposal's own reason, or none.
spec fn is_placeholder(found: Digests, number: Number, reason: Str) -> Bool {
  opaque
  found == placeholder.digests(number, reason) or found == placeholder.bare_digests(number)
}

pub spec fn archived(entries: [Entry]) -> [Digests] {
  entries.flat_map(entry => if entry.record is :message(digests) { [digests] } else { [] })
}

fn change(expected: Digests, found: Digests?, is_quotable: Bool) -> MailChange? {
  now = found else return :missing
  if now.message != expected.message { return :altered }
  if now.from_line == expected.from_line { return none }

  // That digest may cover the message's quoting too, and doesn't show which has changed.
  if is_quotable { :altered } else { :from_line_altered }
}
