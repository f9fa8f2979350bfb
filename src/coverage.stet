// Compares a mail file with the chain that covers it. The chain's messages have to be the file's
// first ones, in the same order. One that's disposed of may have its placeholder there instead.
import ./chain { Chain, has_disposal, has_reason }
import ./entry { Digests, Disposal, Entry, Number }
import ./placeholder
import ./problems { MailChange, Problem }

// - `covered`: every archived message is accounted for. It says how many disposed messages don't
//   have their placeholders yet.
// - `changed`: the first one that isn't.
pub type Outcome = covered(unerased_count: Size) | changed(Problem)

// `quotable` has the indexes of the messages in `found` that quoting applies to. If the chain's
// journal is broken, `stray` may have the disposals that are below the break.
pub fn compare(
  chain: Chain,
  found: [Digests],
  quotable: Set<Size>,
  stray: [Disposal] = [],
) -> Outcome {
  claim if stray.is_empty() { (result is :covered(_)) == is_covered(chain, found) }
  claim if result is :changed(problem) {
    problem is :mail_changed(_, number, _)
      and not is_blameless(number - 1, chain, found, stray)
      and every i in 0..number - 1 { is_blameless(i, chain, found, stray) }
  } else {
    every i in 0..archived(chain.entries).size { is_blameless(i, chain, found, stray) }
  }

  reasons = accepted_reasons(chain, stray)
  var count: Size = 0, unerased_count: Size = 0
  for index, entry in chain.entries {
    invariant count == archived(chain.entries[..index]).size
    invariant every i in 0..count { is_blameless(i, chain, found, stray) }

    :message(digests) = entry.record else continue
    number = count + 1
    if not is_erased(found, number, reasons) {
      if change(digests, found.get(count), quotable.has(count)) is some(how) {
        prove every one in chain.entries {
          if one.record is :dispose(disposal)
              and disposal.message == number
              and count < found.size {
            has_reason(chain.entries, number, disposal.reason)
              and not is_placeholder(found[count], number, disposal.reason)
          }
        }

        prove every disposal in stray {
          if disposal.message == number
              and count < found.size
              and not has_disposal(chain.entries, number) {
            reasons.get(number) is some(given)
              and given.has(disposal.reason)
              and not is_placeholder(found[count], number, disposal.reason)
          }
        }

        return :changed(:mail_changed(index + 1, number, how))
      }

      if reasons.has(number) { unerased_count += 1 }
    }

    count += 1
  }

  :covered(unerased_count)
}

// The reasons that each disposed message's placeholder may give. One that the chain itself disposed
// of has to give the reason that's there, whatever a stray disposal says.
fn accepted_reasons(chain: Chain, stray: [Disposal]) -> Map<Number, List<Str>> {
  claim every number: Number, reason: Str {
    (result.get(number) is some(reasons) and reasons.has(reason))
      == (has_reason(chain.entries, number, reason)
        or (not has_disposal(chain.entries, number)
          and any disposal in stray { disposal.message == number and disposal.reason == reason }))
  }

  own = chain.reasons()
  var accepted = Map<Number, List<Str>>()
  for number, reason in own { accepted[number] = [reason] }
  for disposal in stray {
    if not own.has(disposal.message) {
      accepted.get_or_insert(disposal.message, []).push(disposal.reason)
    }
  }

  accepted
}

fn is_erased(found: [Digests], number: Number, accepted: Map<Number, List<Str>>) -> Bool {
  claim result
    == (number <= found.size
      and accepted.get(number) is some(reasons)
      and any reason in reasons { is_placeholder(found[number - 1], number, reason) })

  reasons = accepted.get(number) else return false
  digests = found.get(number - 1) else return false
  for reason in reasons {
    if placeholder.matches(digests, number, reason) { return true }
  }

  false
}

pub spec fn is_covered(chain: Chain, found: [Digests]) -> Bool {
  archived(chain.entries).size <= found.size
    and every i in 0..archived(chain.entries).size { may_be_at(i, chain, found[i]) }
}

// A stray disposal accounts for its own placeholder, unless the chain has a disposal of that
// message.
spec fn is_blameless(index: Int, chain: Chain, found: [Digests], stray: [Disposal]) -> Bool {
  0 <= index < found.size
    and (may_be_at(index, chain, found[index])
      or (not has_disposal(chain.entries, index + 1) and any disposal in stray {
        disposal.message == index + 1
          and is_placeholder(found[index], disposal.message, disposal.reason)
      }))
}

// Whether `found` is the message with this index, or its placeholder once it has a disposal.
spec fn may_be_at(index: Int, chain: Chain, found: Digests) -> Bool {
  0 <= index < archived(chain.entries).size
    and (found == archived(chain.entries)[index] or any entry in chain.entries {
      entry.record is :dispose(disposal)
        and disposal.message == index + 1
        and is_placeholder(found, disposal.message, disposal.reason)
    })
}

// A placeholder gives its disposal's own reason, or none.
spec fn is_placeholder(found: Digests, number: Number, reason: Str) -> Bool {
  opaque
  found == placeholder.digests(number, reason) or found == placeholder.bare_digests(number)
}

pub spec fn archived(entries: [Entry]) -> [Digests] {
  entries.flat_map(entry => if entry.record is :message(digests) { [digests] } else { [] })
}

fn change(expected: Digests, found: Digests?, is_quotable: Bool) -> MailChange? {
  now = found else return :missing
  if now.message != expected.message { return :altered }
  if now.from_line == expected.from_line { return none }

  // That digest may cover the message's quoting too, and doesn't show which has changed.
  if is_quotable { :altered } else { :from_line_altered }
}
