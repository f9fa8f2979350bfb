// Reads a set of mailboxes and finds what's wrong with them. It changes nothing.
import io
import extra/mbox
import ./anchors { Anchor }
import ./chain { Chain }
import ./coverage
import ./entry { Digests, Name }
import ./journal
import ./mail
import ./problems { Problem }

// What was found in one mailbox's folder.
// - `is_peer`: it's kept by another machine, so its mail isn't read and nothing is written there.
// - `chain`: its entries as far as the first break, if it has any.
// - `problems`: the first of each kind.
// - `anchored_entries`: how many of its entries the other mailboxes vouch for.
// - `new_mail`: the whole messages that follow those in the chain.
// - `has_unfinished_mail`: there's another after those, which may still be arriving.
pub data Mailbox {
  folder: Path,
  is_peer: Bool = false,
  chain: Chain? = none,
  problems: List<Problem> = [],
  anchored_entries: Size = 0,
  new_mail: List<Digests> = [],
  has_unfinished_mail: Bool = false,
}

// Two of the folders have the same mailbox's name, so an anchor could mean either.
pub data SameName { name: Text }

SameName is Shown {
  fn text(self) -> LogLine { "more than one of the folders holds the mailbox {@name}" }
}

// Checks some of an archive's mailboxes. `peers` are others, of which only the journal is read.
pub fn inspect_part(folders: [Path], peers: [Path]) -> List<Mailbox> {
  var mailboxes = read_journals(folders + peers)
  for edit peer in mailboxes[folders.size..] { peer.is_peer = true }
  check_names(mailboxes)

  // Peers aren't checked against each other, since they may be copies from different times.
  own_anchors = mailboxes[..folders.size].flat_map(mailbox => mailbox.held_anchors())
  all_anchors = mailboxes.flat_map(mailbox => mailbox.held_anchors())
  for edit mailbox in mailboxes {
    if mailbox.is_peer {
      mailbox.check_history(own_anchors)
    } else {
      mailbox.check_history(all_anchors)
      mailbox.check_mail()
    }
  }

  mailboxes
}

// Checks a whole archive, in which every mailbox that's anchored has to be present.
pub fn inspect_whole(folders: [Path]) -> List<Mailbox> {
  var mailboxes = inspect_part(folders, [])
  names = Set.of(mailboxes.filter_map(mailbox => mailbox.chain?.name))
  for edit mailbox in mailboxes { mailbox.check_targets(names) }
  mailboxes
}

pub fn Mailbox.unreadable(folder: Path, error: io.Error) -> Mailbox {
  Mailbox { folder, problems: [:unreadable(error.unquoted())] }
}

// The mailbox's name, and its folder too if that's called something else.
pub fn Mailbox.label(self) -> Text {
  folder = @folder.display()
  chain = @chain else return folder
  if chain.name == folder { folder } else { "{chain.name} ({folder})" }
}

// The mailbox's chain, if nothing is wrong with the mailbox.
pub fn Mailbox.sound_chain(self) -> read Chain? {
  if not @problems.is_empty() { return none }
  if @chain is some(chain) { chain } else { none }
}

type Opened = file(io.File) | failed(io.Error)

// Reads the journals as they all were at one moment. Otherwise, after a round that ran meanwhile,
// one could have an anchor of an entry that another lacks. An open file keeps its contents when a
// save replaces it, so it's enough that none was replaced while the rest were being opened.
fn read_journals(folders: [Path]) -> List<Mailbox> {
  loop {
    opened = folders.map(folder => Opened.file(journal.open(folder)) catch e { Opened.failed(e) })
    var is_stale = false
    for index, one in opened {
      if one is :file(file) and journal.is_replaced(folders[index], file) { is_stale = true }
    }

    if not is_stale {
      return List.filled_by(folders.size, index => read_journal(folders[index], opened[index]))
    }
  }
}

fn read_journal(folder: Path, opened: Opened) -> Mailbox {
  file = match opened {
    :file(file) => file
    :failed(e) => return Mailbox.unreadable(folder, e)
  }

  found = journal.read(file) catch e { return Mailbox.unreadable(folder, e) }
  var problems = List<Problem>()
  if found.broken_by is some(why) {
    problems.push(:broken((found.chain?.entries.size else 0) + 1, why))
  }

  Mailbox { folder, chain: take found.chain, problems }
}

fn check_names(mailboxes: [Mailbox]) {
  var names = Set<Text>()
  for mailbox in mailboxes {
    chain = mailbox.chain else continue
    if not names.add(chain.name) { fail SameName { name: chain.name } }
  }
}

fn Mailbox.held_anchors(self) -> List<Anchor> {
  if @chain is some(chain) { anchors.held_by(chain) } else { [] }
}

fn Mailbox.check_history(edit self, held: [Anchor]) {
  chain = @chain else return
  @anchored_entries = anchors.last_match(chain, held)
  fork = anchors.find_fork(chain, held) else return

  // A broken chain seems short only because it was read no further than the break.
  if fork is :cut_short(_, _) and @problems.any(problem => problem is :broken(_, _)) { return }
  @problems.push(fork)
}

fn Mailbox.check_targets(edit self, names: Set<Name>) {
  held = @held_anchors()
  if held.first_where(anchor => not names.has(anchor.head.mailbox)) is some(anchor) {
    @problems.push(:unknown_mailbox(anchor))
  }
}

fn Mailbox.check_mail(edit self) {
  chain = @chain else return
  found = mail.read(@folder) catch e {
    @problems.push(match e {
      io.Error { reason: :missing, .. } => :no_mail_file
      io.Error(error) => :unreadable(error.unquoted())
      mbox.FormatError(_) => :not_mbox
      mbox.TooLargeError(_) => panic("messages are read without a limit")
    })

    return
  }

  if coverage.first_change(chain, found.messages) is some(problem) {
    @problems.push(problem)
    return
  }

  @new_mail = found.messages[chain.message_count()..]
  if found.is_last_unfinished { @has_unfinished_mail = @new_mail.pop() is not none }
}
