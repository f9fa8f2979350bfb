// Reads a set of mailboxes and finds what's wrong with them. It changes nothing.
import io
import extra/mbox
import ./chain { Chain }
import ./coverage
import ./entry { Digests }
import ./journal
import ./mail
import ./problems { Problem }

// What was found in one mailbox's folder.
// - `chain`: its entries as far as the first break, if it has any.
// - `problems`: the first of each kind, earliest first.
// - `new_mail`: the whole messages that follow those in the chain.
// - `has_unfinished_mail`: there's part of another after those.
pub data Mailbox {
  folder: Path,
  chain: Chain? = none,
  problems: List<Problem> = [],
  new_mail: List<Digests> = [],
  has_unfinished_mail: Bool = false,
}

// Two of the folders have the same mailbox's name, so an anchor could mean either.
pub data SameName { name: Text }

SameName is Shown {
  fn text(self) -> LogLine { "more than one of the folders holds the mailbox {@name}" }
}

pub fn inspect(folders: [Path]) -> List<Mailbox> {
  var mailboxes = folders.map(folder => read_journal(folder))
  check_names(mailboxes)
  for edit mailbox in mailboxes {
    mailbox.check_mail()
    mailbox.problems.sort_by(problem => problem.position())
  }

  mailboxes
}

// The mailbox's name, and its folder too if that's called something else.
pub fn Mailbox.label(self) -> Text {
  folder = @folder.display()
  chain = @chain else return folder
  if chain.name == folder { folder } else { "{chain.name} ({folder})" }
}

// The mailbox's chain, if nothing is wrong with the mailbox.
pub fn Mailbox.sound_chain(self) -> read Chain? {
  if not @problems.is_empty() { return none }
  if @chain is some(chain) { chain } else { none }
}

fn read_journal(folder: Path) -> Mailbox {
  found = journal.read(journal.open(folder)) catch e {
    return Mailbox { folder, problems: [:unreadable(e.unquoted())] }
  }

  var problems = List<Problem>()
  if found.broken_by is some(why) {
    problems.push(:broken((found.chain?.entries.size else 0) + 1, why))
  }

  Mailbox { folder, chain: take found.chain, problems }
}

fn check_names(mailboxes: [Mailbox]) {
  var names = Set<Text>()
  for mailbox in mailboxes {
    chain = mailbox.chain else continue
    if not names.add(chain.name) { fail SameName { name: chain.name } }
  }
}

fn Mailbox.check_mail(edit self) {
  chain = @chain else return
  found = mail.read(@folder) catch e {
    @problems.push(match e {
      io.Error { reason: :missing, .. } => :no_mail_file
      io.Error(error) => :unreadable(error.unquoted())
      mbox.FormatError(_) => :not_mbox
      mbox.TooLargeError(_) => panic("messages are read without a limit")
    })

    return
  }

  if coverage.first_change(chain, found.messages) is some(problem) {
    @problems.push(problem)
    return
  }

  @new_mail = found.messages[chain.message_count()..]
  if found.is_last_unfinished { @has_unfinished_mail = @new_mail.pop() is not none }
}
