// Compares a mail file with the chain that covers it. The chain's messages have to be the file's
// first ones, in the same order.
import ./chain { Chain }
import ./entry { Digests }
import ./problems { MailChange, Problem }

// Returns the first archived message that isn't in its place in `found`.
pub fn first_change(chain: Chain, found: [Digests]) -> Problem? {
  var count: Size = 0
  for index, entry in chain.entries {
    :message(archived) = entry.record else continue
    if change(archived, found.get(count)) is some(how) {
      return :mail_changed(index + 1, count + 1, how)
    }

    count += 1
  }

  none
}

fn change(archived: Digests, found: Digests?) -> MailChange? {
  now = found else return :missing
  if now.message != archived.message { return :altered }
  if now.from_line != archived.from_line { return :from_line_altered }
  none
}
