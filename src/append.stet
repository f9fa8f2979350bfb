// The append command. A mailbox with a problem is reported and left as it is, and doesn't hold up
// the others.
import io
import ./archive { Mailbox }
import ./journal
import ./report

// Another run is appending to this folder.
pub data Busy { folder: Text }

Busy is Shown {
  fn text(self) -> LogLine { "another run is appending to {@folder}" }
}

// Adds each mailbox's new mail to its chain, and returns the exit code.
pub fn round(folders: [Path]) -> u8 {
  var locks = List<io.Lock>(), locked = List<Path>(), unavailable = List<Mailbox>()
  for folder in folders {
    lock = journal.lock(folder) catch e {
      if e.reason is :busy { fail Busy { folder: folder.display() } }
      unavailable.push(Mailbox { folder, problems: [:unreadable(e.unquoted())] })
      continue
    }

    locks.push(lock)
    locked.push(folder)
  }

  var mailboxes = archive.inspect(locked) + unavailable
  for edit mailbox in mailboxes { add_mail(edit mailbox) }
  _ = take locks

  for mailbox in mailboxes {
    if mailbox.problems.is_empty() { report.say(mailbox, summary(mailbox)) }
    report.problems(mailbox)
  }

  report.exit_code(mailboxes)
}

fn add_mail(edit mailbox: Mailbox) {
  if not mailbox.problems.is_empty() or mailbox.new_mail.is_empty() { return }
  edit chain = mailbox.chain else return
  now = Clock.now()
  for digests in mailbox.new_mail { chain.add(:message(digests), now) }
  journal.save(mailbox.folder, chain) catch e { mailbox.problems.push(:unsaved(e.unquoted())) }
}

fn summary(mailbox: Mailbox) -> Text {
  var text = "added {mailbox.new_mail.size.with_noun("message", "messages")}"
  if mailbox.has_unfinished_mail { text.add(", and left 1 whose last line isn't finished") }
  text
}
