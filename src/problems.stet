// What can be wrong with a mailbox, and how it's told to the user.
import ./anchors { Anchor }
import ./chain { Break }
import ./entry { Number }

pub type MailChange = altered | from_line_altered | missing

pub type Problem =
  | unreadable(why: Text)
  | unsaved(why: Text)
  | same_name
  | broken(at: Number, why: Break)
  | no_mail_file
  | not_mbox
  | mail_changed(at: Number, message: Number, change: MailChange)
  | forked(earliest: Number, anchor: Anchor)  // between `earliest` and the anchored entry
  | cut_short(at: Number, anchor: Anchor)
  | unknown_mailbox(anchor: Anchor)

// Whether the problem shows that the archive has changed, and not just that a file was out of
// reach.
pub fn Problem.is_tampering(self) -> Bool {
  match self {
    :unreadable(_) | :unsaved(_) | :same_name | :unknown_mailbox(_) => false
    :broken(_, _) | :forked(_, _) | :cut_short(_, _) => true
    :no_mail_file | :not_mbox | :mail_changed(_, _, _) => true
  }
}

// The entry that the problem was found at. One with a whole file is at 0, so that it comes first.
pub fn Problem.position(self) -> Int {
  match self {
    :unreadable(_) | :unsaved(_) | :same_name | :no_mail_file | :not_mbox => 0
    :broken(at, _) | :mail_changed(at, _, _) | :forked(at, _) | :cut_short(at, _) => at
    :unknown_mailbox(anchor) => anchor.at
  }
}

pub fn Problem.describe(self) -> Text {
  match self {
    :unreadable(why) => "NOT CHECKED: {why}"
    :unsaved(why) => "NOT SAVED: {why}"
    :same_name => "NOT CHECKED: another of the folders holds a mailbox of the same name"
    :broken(at, why) => "BROKEN at entry {at}: {why.message}"
    :no_mail_file => "ALTERED: its mail file is missing"
    :not_mbox => "ALTERED: its mail file isn't an mbox"
    :mail_changed(at, message, change) =>
      "ALTERED at entry {at}: {describe_change(message, change)}"
    :forked(earliest, anchor) => {
      latest = anchor.head.number
      place = if earliest == latest {
        "at entry {latest}"
      } else {
        "between entries {earliest} and {latest}"
      }

      "FORKED {place}: {describe_anchor(anchor)} with another hash"
    }
    :cut_short(at, anchor) => "CUT SHORT at entry {at}: {describe_anchor(anchor)}"
    :unknown_mailbox(anchor) =>
      "NOT CHECKED at entry {anchor.at}: none of the folders has the chain of {anchor.head.mailbox}"
  }
}

fn describe_anchor(anchor: Anchor) -> Text {
  "entry {anchor.at} of {anchor.holder} anchored its entry {anchor.head.number}"
}

fn describe_change(message: Number, change: MailChange) -> Text {
  match change {
    :altered => "message {message} isn't the one that was archived"
    :from_line_altered => "the From line of message {message} has changed"
    :missing => "message {message} is missing"
  }
}
