// The verify command.
import io
import ./anchors { Anchor }
import ./archive { Mailbox }
import ./chain { Chain, has_no_collision, same_head_same_history }
import ./entry { Head }
import ./report

pub fn run(folders: [Path]) -> u8 {
  claim never uses files except [files.read, io.File.lock, io.File.unlock]
  claim archive.read_journals.calls.size <= 1

  // It passes only an archive that's intact.
  claim if result == 0 {
    any archive.read_journals(_) returned found {
      found.size == folders.size and is_intact(found) and every i in 0..found.size {
        archive.is_as_read(found[i], folders[i]) and archive.mail_matches(found[i])
      }
    }
  }

  // It raises no false alarm.
  claim any archive.read_journals(_) returned found {
    not is_intact(found) or (any mailbox in found { archive.mail_fails(mailbox) }) or result == 0
  }

  // A fork counts as tampering, whatever else is wrong.
  claim any archive.read_journals(_) returned found {
    if any mailbox in found { archive.is_forked(mailbox, found) } { result == report.exit_tampered }
  }

  // It calls a mailbox ok only if it has no problem, and counts just what's anchored as anchored.
  claim before summary(mailbox, chain) {
    mailbox.problems.is_empty()
      and mailbox.chain == chain
      and any archive.read_journals(_) returned found {
        archive.is_anchored_count(mailbox.anchored_entries, mailbox, found)
      }
  }

  mailboxes = archive.inspect_whole(folders)
  for mailbox in mailboxes {
    if mailbox.sound_chain() is some(chain) { report.say(mailbox, summary(mailbox, chain)) }
    report.problems(mailbox)
  }

  report.exit_code(mailboxes)
}

// Whether every journal was read to its end, and every anchor is of an entry that's still there.
spec fn is_intact(mailboxes: [Mailbox]) -> Bool {
  opaque
  archive.has_distinct_names(mailboxes) and every holder in mailboxes {
    holder.problems.is_empty() and holder.chain is some(chain) and every entry in chain.entries {
      if entry.record is :anchor(head) { archive.has_entry(mailboxes, head) }
    }
  }
}

// The checks for forks, repeated names and missing mailboxes together cover every anchor.
proof fn checks_cover_every_anchor(mailboxes: [Mailbox]) {
  about is_intact
  claim if every mailbox in mailboxes { not mailbox.is_peer } {
    is_intact(mailboxes) == (every mailbox in mailboxes {
      mailbox.problems.is_empty()
        and mailbox.chain is not none
        and not archive.shares_name(mailbox, mailboxes)
        and not archive.is_forked(mailbox, mailboxes)
        and not archive.lacks_target(mailbox, mailboxes)
    })
  }

  prove every holder in mailboxes {
    if holder.chain is some(chain) {
      every i in 0..chain.entries.size {
        if chain.entries[i].record is :anchor(head) {
          archive.is_held(Anchor { holder: chain.name, at: i + 1, head }, mailboxes, true)
        }
      }
    }
  }
}

// If a mailbox still holds an anchor of `original`, an intact archive has a chain of the same name,
// with every entry up to that anchor. So a forger can't change or drop one of those, rename the
// mailbox or leave it out, unless they have a SHA-256 collision.
pub proof fn anchored_history_is_kept(mailboxes: [Mailbox], original: Chain, head: Head) {
  require is_intact(mailboxes), original.has(head)
  require any holder in mailboxes {
    holder.chain is some(chain) and any entry in chain.entries { entry.record == :anchor(head) }
  }

  require every mailbox in mailboxes {
    if mailbox.chain is some(chain) { has_no_collision(original, chain) }
  }

  claim any mailbox in mailboxes {
    mailbox.chain is some(chain)
      and chain.name == original.name
      and original.entries[..head.number].is_prefix_of(chain.entries)
  }

  if mailboxes.first_where(mailbox => mailbox.chain is some(chain) and chain.has(head))
        is some(mailbox)
      and mailbox.chain is some(chain) {
    // The head's hash covers each link back to the start.
    prove every i in 0..head.number { original.entries[i] == chain.entries[i] } by {
      same_head_same_history(original, chain, head, i)
    }
  }
}

fn summary(mailbox: Mailbox, chain: Chain) -> Text {
  messages = chain.message_count().with_noun("message", "messages")
  var text = "ok, {messages} in {chain.entries.size.with_noun("entry", "entries")}"
  exposed = chain.entries[mailbox.anchored_entries..].count(entry => entry.record is :message(_))
  if exposed > 0 {
    text.add(", {exposed.with_noun("message", "messages")} not yet anchored")
  }

  waiting = mailbox.new_mail.size + if mailbox.has_unfinished_mail { 1 } else { 0 }
  if waiting > 0 {
    text.add(", {waiting.with_commas()} more not yet in the journal")
  }

  text + disposal_summary(mailbox, chain)
}

fn disposal_summary(mailbox: Mailbox, chain: Chain) -> Text {
  disposed = chain.is_disposed.count(is_disposed => is_disposed)
  if disposed == 0 { return "" }

  var text = "; {disposed.with_commas()} disposed of"
  exposed = chain.entries[mailbox.anchored_entries..].count(entry => entry.record is :dispose(_))
  if exposed > 0 { text.add(", {exposed.with_commas()} not yet anchored") }
  if mailbox.unerased_count > 0 {
    text.add(", {mailbox.unerased_count.with_commas()} still in the file")
  }

  text
}
