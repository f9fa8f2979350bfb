// The append command. A mailbox with a problem is reported and left as it is, and doesn't hold up
// the others.
import io
import tasks
import ./anchors
import ./archive { Mailbox }
import ./chain { Chain }
import ./entry { Digests, Head }
import ./journal
import ./mail_file
import ./report
import ./save_rules { exists, may_save }

// Starts a round at each interval, until the program is stopped. After a round that overruns, the
// next starts at once. One that fails is reported, since the next may not.
pub fn repeat(folders: [Path], peers: [Path], interval: Duration) {
  loop {
    started = Clock.monotonic()
    _ = round(folders, peers) catch e { io.report(report.exit_trouble, "mail-journal: {e}") }
    if tasks.sleep(max(interval - (Clock.monotonic() - started), 0s)) is not :woke { return }
  }
}

// Adds each mailbox's new mail to its chain, and then each chain's head to the others. Returns the
// exit code.
pub fn round(folders: [Path], peers: [Path]) -> u8 {
  claim before journal.save(folder, chain) { may_save(folder, chain) }

  // Printing can end the program or hold it up, so none comes before a save.
  claim before journal.save(_, _) { Console.print never called }

  var locks = List<io.Lock>(), locked = List<Path>(), unavailable = List<Mailbox>()
  for folder in folders {
    invariant every mailbox in unavailable { not mailbox.problems.is_empty() }

    lock = journal.lock(folder) catch io.Error(e) {
      unavailable.push(Mailbox.unreadable(folder, e))
      continue
    }

    locks.push(lock)
    locked.push(folder)
  }

  var mailboxes = archive.inspect_part(locked, peers) + unavailable

  // Every chain is durable before any is anchored, so no anchor refers to an entry that a power cut
  // could lose.
  for edit mailbox in mailboxes {
    invariant every one in mailboxes { is_stored(one) }

    sync(edit mailbox)
    add_mail(edit mailbox)
  }

  heads = if is_anchoring_due(mailboxes) { sound_heads(mailboxes) } else { [] }
  var anchor_counts = List<Size>()
  for edit mailbox in mailboxes {
    invariant every one in mailboxes { is_stored(one) }
    invariant every head in heads { exists(head) }

    anchor_counts.push(add_anchors(edit mailbox, heads))
  }

  _ = take locks
  for index, mailbox in mailboxes {
    if is_writable(mailbox) { report.say(mailbox, summary(mailbox, anchor_counts[index])) }
    report.problems(mailbox)
  }

  report.exit_code(mailboxes)
}

// Unless a mailbox has a problem, its chain isn't ahead of its journal.
spec fn is_stored(mailbox: Mailbox) -> Bool {
  if mailbox.problems.is_empty() {
    mailbox.chain is some(chain) and may_save(mailbox.folder, chain) and every head: Head {
      if chain.has(head) { exists(head) }
    }
  }
}

fn is_writable(mailbox: Mailbox) -> Bool { not mailbox.is_peer and mailbox.problems.is_empty() }

// Makes what was read durable, since whoever wrote it may not have.
fn sync(edit mailbox: Mailbox) {
  if not mailbox.problems.is_empty() { return }
  {
    journal.sync(mailbox.folder)
    if not mailbox.new_mail.is_empty() { mail_file.sync(mailbox.folder) }
  } catch e {
    mailbox.problems.push(:unsaved(e.unquoted()))
  }
}

fn add_mail(edit mailbox: Mailbox) {
  claim before journal.save(folder, chain) { is_next_version(old mailbox, folder, chain, []) }
  claim is_extended(old mailbox, mailbox, [])

  now = Clock.now()
  new_mail = mailbox.new_mail
  _ = extend(edit mailbox, (edit chain) => add_messages(edit chain, new_mail, now))
}

fn add_messages(edit chain: Chain, messages: [Digests], now: Moment) {
  claim is_extension(old chain, chain, [])

  for digests in messages { chain.add(:message(digests), now) }
}

fn add_anchors(edit mailbox: Mailbox, heads: [Head]) -> Size {
  claim before journal.save(folder, chain) { is_next_version(old mailbox, folder, chain, heads) }
  claim is_extended(old mailbox, mailbox, heads)

  now = Clock.now()
  extend(edit mailbox, (edit chain) => anchors.add(edit chain, heads, now))
}

// Whether `later` begins with `earlier`, and adds no anchor but of these heads.
spec fn is_extension(earlier: Chain, later: Chain, heads: [Head]) -> Bool {
  earlier.entries.is_prefix_of(later.entries)
    and every i in earlier.entries.size..later.entries.size {
      if later.entries[i].record is :anchor(head) { heads.has(head) }
    }
}

spec fn is_next_version(mailbox: Mailbox, folder: Path, chain: Chain, heads: [Head]) -> Bool {
  mailbox.problems.is_empty()
    and identical(folder, mailbox.folder)
    and mailbox.chain is some(earlier)
    and is_extension(earlier, chain, heads)
}

// Unless the mailbox now has a problem, its chain is as it was, or was extended and then saved.
spec fn is_extended(before: Mailbox, after: Mailbox, heads: [Head]) -> Bool {
  if after.problems.is_empty() {
    (before.problems.is_empty()
        and identical(before.folder, after.folder)
        and before.chain == after.chain)
      or (after.chain is some(chain)
        and is_next_version(before, after.folder, chain, heads)
        and any journal.save(_, saved) returned _ { saved == chain })
  }
}

// Lets `add` extend a writable mailbox's chain, and saves it. Returns the number of new entries.
fn extend(edit mailbox: Mailbox, add: fn(edit Chain)) -> Size {
  if not is_writable(mailbox) { return 0 }
  edit chain = mailbox.chain else panic("a mailbox with no chain has a problem")
  size_before = chain.entries.size
  add(edit chain)
  added = chain.entries.size - size_before
  if added > 0 {
    journal.save(mailbox.folder, chain) catch e { mailbox.problems.push(:unsaved(e.unquoted())) }
  }

  added
}

fn is_anchoring_due(mailboxes: [Mailbox]) -> Bool {
  for one in mailboxes {
    if one.is_peer { continue }
    holder = one.sound_chain() else continue
    for other in mailboxes {
      target = other.sound_chain() else continue
      if target.name != holder.name and anchors.is_due(holder, target) { return true }
    }
  }

  false
}

fn sound_heads(mailboxes: [Mailbox]) -> List<Head> {
  // Each is an entry that exists, in a mailbox that nothing is wrong with.
  claim every head in result {
    any mailbox in mailboxes {
      mailbox.problems.is_empty() and mailbox.chain is some(chain) and chain.has(head)
    }
  }

  mailboxes.filter_map(mailbox => mailbox.sound_chain()?.head())
}

fn summary(mailbox: Mailbox, anchor_count: Size) -> Text {
  messages = mailbox.new_mail.size.with_noun("message", "messages")
  var text = "added {messages} and {anchor_count.with_noun("anchor", "anchors")}"
  if mailbox.has_unfinished_mail { text.add(", and left 1 message that may still be arriving") }

  text
}
