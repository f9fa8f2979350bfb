// What can be wrong with a mailbox, and how it's told to the user.
import ./chain { Break }
import ./entry { Number }

pub type MailChange = altered | from_line_altered | missing

pub type Problem =
  | unreadable(why: Text)
  | unsaved(why: Text)
  | broken(at: Number, why: Break)
  | no_mail_file
  | not_mbox
  | mail_changed(at: Number, message: Number, change: MailChange)

// The entry that the problem was found at. One with a whole file is at 0, so that it comes first.
pub fn Problem.position(self) -> Int {
  match self {
    :unreadable(_) | :unsaved(_) | :no_mail_file | :not_mbox => 0
    :broken(at, _) | :mail_changed(at, _, _) => at
  }
}

pub fn Problem.describe(self) -> Text {
  match self {
    :unreadable(why) => "NOT CHECKED: {why}"
    :unsaved(why) => "NOT SAVED: {why}"
    :broken(at, why) => "BROKEN at entry {at}: {why.message}"
    :no_mail_file => "ALTERED: its mail file is missing"
    :not_mbox => "ALTERED: its mail file isn't an mbox"
    :mail_changed(at, message, change) =>
      "ALTERED at entry {at}: {describe_change(message, change)}"
  }
}

fn describe_change(message: Number, change: MailChange) -> Text {
  match change {
    :altered => "message {message} isn't the one that was archived"
    :from_line_altered => "the From line of message {message} has changed"
    :missing => "message {message} is missing"
  }
}
