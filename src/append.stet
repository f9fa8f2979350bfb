// The append command. A mailbox with a problem is reported and left as it is, and doesn't hold up
// the others.
import io
import tasks
import ./anchors
import ./archive { Mailbox }
import ./chain { Chain }
import ./entry { Head }
import ./journal
import ./mail
import ./report

// Another run is appending to this folder.
pub data Busy { folder: Text }

Busy is Shown {
  fn text(self) -> LogLine { "another run is appending to {@folder}" }
}

// Starts a round at each interval, until the program is stopped. After a round that overruns, the
// next starts at once. One that fails is reported, since the next may not.
pub fn repeat(folders: [Path], peers: [Path], interval: Duration) {
  loop {
    started = Clock.monotonic()
    _ = round(folders, peers) catch e { io.report(report.exit_trouble, "mail-journal: {e}") }
    if tasks.sleep(max(interval - (Clock.monotonic() - started), 0s)) is not :woke { return }
  }
}

// Adds each mailbox's new mail to its chain, and then each chain's head to the others. Returns the
// exit code.
pub fn round(folders: [Path], peers: [Path]) -> u8 {
  var locks = List<io.Lock>(), locked = List<Path>(), unavailable = List<Mailbox>()
  for folder in folders {
    lock = journal.lock(folder) catch e {
      if e.reason is :busy { fail Busy { folder: folder.display() } }
      unavailable.push(Mailbox.unreadable(folder, e))
      continue
    }

    locks.push(lock)
    locked.push(folder)
  }

  var mailboxes = archive.inspect_part(locked, peers) + unavailable

  // Every chain is durable before any is anchored, so no anchor refers to an entry that a power cut
  // could lose.
  for edit mailbox in mailboxes {
    sync(edit mailbox)
    add_mail(edit mailbox)
  }

  heads = if is_anchoring_due(mailboxes) { sound_heads(mailboxes) } else { [] }
  for edit mailbox in mailboxes {
    anchor_count = add_anchors(edit mailbox, heads)
    if is_writable(mailbox) { report.say(mailbox, summary(mailbox, anchor_count)) }
    report.problems(mailbox)
  }

  _ = take locks
  report.exit_code(mailboxes)
}

fn is_writable(mailbox: Mailbox) -> Bool { not mailbox.is_peer and mailbox.problems.is_empty() }

// Makes what was read durable, since whoever wrote it may not have.
fn sync(edit mailbox: Mailbox) {
  if not mailbox.problems.is_empty() { return }
  {
    journal.sync(mailbox.folder)
    if not mailbox.new_mail.is_empty() { mail.sync(mailbox.folder) }
  } catch e {
    mailbox.problems.push(:unsaved(e.unquoted()))
  }
}

fn add_mail(edit mailbox: Mailbox) {
  now = Clock.now()
  new_mail = mailbox.new_mail
  _ = extend(
    edit mailbox,
    (edit chain) => for digests in new_mail { chain.add(:message(digests), now) },
  )
}

fn add_anchors(edit mailbox: Mailbox, heads: [Head]) -> Size {
  now = Clock.now()
  extend(edit mailbox, (edit chain) => anchors.add(edit chain, heads, now))
}

// Lets `add` extend a writable mailbox's chain, and saves it. Returns the number of new entries.
fn extend(edit mailbox: Mailbox, add: fn(edit Chain)) -> Size {
  if not is_writable(mailbox) { return 0 }
  edit chain = mailbox.chain else panic("a mailbox with no chain has a problem")
  size_before = chain.entries.size
  add(edit chain)
  added = chain.entries.size - size_before
  if added > 0 {
    journal.save(mailbox.folder, chain) catch e { mailbox.problems.push(:unsaved(e.unquoted())) }
  }

  added
}

fn is_anchoring_due(mailboxes: [Mailbox]) -> Bool {
  for one in mailboxes {
    if one.is_peer { continue }
    holder = one.sound_chain() else continue
    for other in mailboxes {
      target = other.sound_chain() else continue
      if target.name != holder.name and anchors.is_due(holder, target) { return true }
    }
  }

  false
}

fn sound_heads(mailboxes: [Mailbox]) -> List<Head> {
  // Each is an entry that exists, in a mailbox that nothing is wrong with.
  claim every head in result {
    any mailbox in mailboxes {
      mailbox.problems.is_empty() and mailbox.chain is some(chain) and chain.has(head)
    }
  }

  mailboxes.filter_map(mailbox => mailbox.sound_chain()?.head())
}

fn summary(mailbox: Mailbox, anchor_count: Size) -> Text {
  messages = mailbox.new_mail.size.with_noun("message", "messages")
  var text = "added {messages} and {anchor_count.with_noun("anchor", "anchors")}"
  if mailbox.has_unfinished_mail { text.add(", and left 1 message that may still be arriving") }

  text
}
