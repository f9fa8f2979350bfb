// What the commands print about mailboxes, and the exit code that goes with it.
import printf
import ./archive { Mailbox }

pub const exit_tampered: u8 = 1
pub const exit_trouble: u8 = 2

// Prints a line about a mailbox. A folder's name can't disguise it.
pub fn say(mailbox: Mailbox, text: Str) {
  Console.print(printf.replace_control_chars("{mailbox.label()}: {text}"))
}

pub fn problems(mailbox: Mailbox) {
  for problem in mailbox.problems.sorted_by(problem => problem.position()) {
    say(mailbox, problem.describe())
  }
}

// Ends a command that needs its one mailbox to have no problem. Returns the exit code.
pub fn refuse(mailbox: Mailbox) -> u8 {
  problems(mailbox)
  exit_code([mailbox])
}

pub fn exit_code(mailboxes: [Mailbox]) -> u8 {
  claim (result == 0) == mailboxes.all(mailbox => mailbox.problems.is_empty())
  claim (result == exit_tampered) == any mailbox in mailboxes { archive.is_tampered(mailbox) }

  if mailboxes.all(mailbox => mailbox.problems.is_empty()) { return 0 }
  is_tampered = mailboxes.any(mailbox => mailbox.problems.any(problem => problem.is_tampering()))
  if is_tampered { exit_tampered } else { exit_trouble }
}
