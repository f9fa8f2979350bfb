// Reads a set of mailboxes and finds what's wrong with them. It changes nothing.
part archive_rules

import io
import extra/mbox
import ./anchors { Anchor }
import ./chain { Chain }
import ./coverage
import ./entry { Digests, Head, Name }
import ./journal
import ./mail
import ./mail_file
import ./opened { Opened }
import ./problems { Problem }

// What was found in one mailbox's folder.
// - `is_peer`: it's kept by another machine, so its mail isn't read and nothing is written there.
// - `chain`: its entries as far as the first break, if it has any.
// - `problems`: the first of each kind.
// - `anchored_entries`: how many of its entries the other mailboxes vouch for.
// - `from_lines`: each message's, if they were asked for.
// - `unerased_count`: how many disposed messages are still in the mail file.
// - `new_mail`: the whole messages that follow those in the chain.
// - `has_unfinished_mail`: there's another after those, which may still be arriving.
pub data Mailbox {
  folder: Path,
  is_peer: Bool = false,
  chain: Chain? = none,
  problems: List<Problem> = [],
  anchored_entries: Size = 0,
  from_lines: List<List<u8>> = [],
  unerased_count: Size = 0,
  new_mail: List<Digests> = [],
  has_unfinished_mail: Bool = false,
}

// Checks some of an archive's mailboxes. `peers` are others, of which only the journal is read.
pub fn inspect_part(folders: [Path], peers: [Path]) -> List<Mailbox> {
  claim every mailbox in result {
    if mailbox.problems.is_empty() {
      mailbox.chain is some(chain) and was_read(mailbox.folder, chain)
    }
  }

  var sources = List<mail_file.Source>()
  var mailboxes = read_journals(folders + peers, folders.size, edit sources)
  for edit peer in mailboxes[folders.size..] { peer.is_peer = true }
  check(edit mailboxes, sources)
  mailboxes
}

// Checks one mailbox, as `inspect_part` does with no peers.
pub fn inspect_one(folder: Path, keeps_from_lines: Bool) -> Mailbox {
  claim identical(result.folder, folder)
  claim if result.problems.is_empty() {
    result.chain is some(chain) and was_read(folder, chain) and mail_matches(result)
  }

  var sources = List<mail_file.Source>()
  var mailboxes = read_journals([folder], 1, edit sources)
  check(edit mailboxes, sources, keeps_from_lines)
  mailboxes.remove(0)
}

// Checks a whole archive, in which every mailbox that's anchored has to be present.
pub fn inspect_whole(folders: [Path]) -> List<Mailbox> {
  claim any read_journals(paths) returned found {
    identical(paths, folders)
      and found.size == folders.size
      and (every i in 0..found.size { is_as_read(found[i], folders[i]) })
      and result.size == found.size
      and every i in 0..found.size { is_verified(found[i], result[i], found) }
  }

  var sources = List<mail_file.Source>()
  var mailboxes = read_journals(folders, folders.size, edit sources)
  spec unchecked = mailboxes
  check(edit mailboxes, sources)
  proof same_targets(unchecked, mailboxes)  // Without this step, the proof takes a long search.
  check_targets(edit mailboxes)
  mailboxes
}

pub fn Mailbox.unreadable(folder: Path, error: io.Error) -> Mailbox {
  Mailbox { folder, problems: [:unreadable(error.unquoted())] }
}

// The mailbox's name, and its folder too if that's called something else.
pub fn Mailbox.label(self) -> Text {
  folder = @folder.display()
  chain = @chain else return folder
  if chain.name == folder { folder } else { "{chain.name} ({folder})" }
}

// The mailbox's chain, if nothing is wrong with the mailbox.
pub fn Mailbox.sound_chain(self) -> read Chain? {
  if not @problems.is_empty() { return none }
  if @chain is some(chain) { chain } else { none }
}

fn Mailbox.is_broken(self) -> Bool { @problems.any(problem => problem is :broken(_, _)) }

// Reads the journals as they all were at one moment. Otherwise, after a round that ran meanwhile,
// one could have an anchor of an entry that another lacks. An open file keeps its contents when a
// save replaces it, so it's enough that none was replaced while the rest were being opened.
//
// It opens the mail of the first `own_count` folders at that moment too, into `sources`. Otherwise
// a `dispose` could leave a placeholder whose disposal isn't in the journal that was read.
fn read_journals(
  folders: [Path],
  own_count: Size,
  edit sources: List<mail_file.Source>,
) -> List<Mailbox> {
  require own_count <= folders.size
  claim sources.size == own_count
    and every i in 0..own_count { identical(sources[i].folder, folders[i]) }
  claim result.size == folders.size
    and every i in 0..result.size { is_as_read(result[i], folders[i]) }

  loop {
    opened = folders.map(folder => Opened.file(journal.open(folder)) catch e { Opened.failed(e) })
    sources = folders[..own_count].map(folder => mail_file.Source.open(folder))
    var is_stale = false
    for index, one in opened {
      if one is :file(file) and journal.is_replaced(folders[index], file) { is_stale = true }
    }

    if not is_stale {
      return List.filled_by(folders.size, index => read_journal(folders[index], opened[index]))
    }
  }
}

fn read_journal(folder: Path, opened: Opened) -> Mailbox {
  claim identical(result.folder, folder) and not result.is_peer
  claim if result.problems.is_empty() {
    result.chain is not none and any journal.read(_) returned found {
      found.chain == result.chain and found.broken_by is none
    }
  }

  found = journal.read(opened.file_or_fail()) catch e { return Mailbox.unreadable(folder, e) }
  var problems = List<Problem>()
  if found.broken_by is some(why) {
    problems.push(:broken((found.chain?.entries.size else 0) + 1, why))
  }

  Mailbox { folder, chain: take found.chain, problems }
}

fn check(
  edit mailboxes: List<Mailbox>,
  sources: [mail_file.Source],
  keeps_from_lines: Bool = false,
) {
  proved require are_sources_of(sources, mailboxes)
  claim mailboxes.size == (old mailboxes).size
    and every i in 0..mailboxes.size { is_checked((old mailboxes)[i], mailboxes[i], old mailboxes) }

  repeated = repeated_names(mailboxes)
  check_histories(edit mailboxes)
  check_all_mail(edit mailboxes, sources, keeps_from_lines)
  check_names(edit mailboxes, repeated)
}

fn check_all_mail(
  edit mailboxes: List<Mailbox>,
  sources: [mail_file.Source],
  keeps_from_lines: Bool,
) {
  proved require are_sources_of(sources, mailboxes)
  claim mailboxes.size == (old mailboxes).size
    and every i in 0..mailboxes.size { is_mail_checked((old mailboxes)[i], mailboxes[i]) }

  for index, edit mailbox in mailboxes {
    if not mailbox.is_peer { mailbox.check_mail(sources[index], keeps_from_lines) }
  }
}

fn repeated_names(mailboxes: [Mailbox]) -> Set<Text> {
  claim every name: Text { result.has(name) == is_repeated(mailboxes, name) }

  var names = Set<Text>(), repeated = Set<Text>()
  for index, mailbox in mailboxes {
    invariant every name: Text { names.has(name) == has_name(mailboxes[..index], name) }
    invariant every name: Text { repeated.has(name) == is_repeated(mailboxes[..index], name) }

    chain = mailbox.chain else continue
    if not names.add(chain.name) { repeated.add(chain.name) }
  }

  repeated
}

// An anchor could mean any of the mailboxes that have its name, so none of those is trusted.
fn check_names(edit mailboxes: List<Mailbox>, repeated: Set<Text>) {
  claim mailboxes.size == (old mailboxes).size
    and every i in 0..mailboxes.size { is_name_checked((old mailboxes)[i], mailboxes[i], repeated) }

  for edit mailbox in mailboxes {
    if mailbox.chain is some(chain) and repeated.has(chain.name) {
      mailbox.problems.push(:same_name)
    }
  }
}

fn check_histories(edit mailboxes: List<Mailbox>) {
  claim mailboxes.size == (old mailboxes).size and every i in 0..mailboxes.size {
    is_history_checked((old mailboxes)[i], mailboxes[i], old mailboxes)
  }

  // Peers aren't checked against each other, since they may be copies from different times.
  own_anchors = held_anchors(mailboxes, with_peers: false)
  all_anchors = held_anchors(mailboxes, with_peers: true)
  for edit mailbox in mailboxes {
    if mailbox.is_peer {
      mailbox.check_history(own_anchors)
    } else {
      mailbox.check_history(all_anchors)
    }
  }
}

fn held_anchors(mailboxes: [Mailbox], with_peers: Bool) -> List<Anchor> {
  claim every anchor in result { is_held(anchor, mailboxes, with_peers) }
  claim every anchor: Anchor {
    if is_held(anchor, mailboxes, with_peers) { result.has(anchor) }
  }

  var found = List<Anchor>()
  for mailbox in mailboxes {
    chain = mailbox.chain else continue
    if with_peers or not mailbox.is_peer { found.append(anchors.held_by(chain)) }
  }

  found
}

fn Mailbox.check_history(edit self, held: [Anchor]) {
  claim is_later_view(old self, self)
  claim if @chain is some(chain) {
    anchors.is_last_vouched_for(chain, held, @anchored_entries, chain.entries.size)
  }

  claim if (old self).chain is some(chain)
      and any anchor in held { anchors.is_mismatch(chain, anchor) } {
    is_tampered(self)
  } else {
    @problems == old @problems
  }

  chain = @chain else return
  @anchored_entries = anchors.last_match(chain, held)
  fork = anchors.find_fork(chain, held) else return

  // A broken chain seems short only because it was read no further than the break.
  if fork is :cut_short(_, _) and @is_broken() { return }
  @problems.push(fork)
}

fn check_targets(edit mailboxes: List<Mailbox>) {
  claim mailboxes.size == (old mailboxes).size and every i in 0..mailboxes.size {
    are_targets_checked((old mailboxes)[i], mailboxes[i], old mailboxes)
  }

  names = Set.of(mailboxes.filter_map(mailbox => mailbox.chain?.name))
  spec before = mailboxes
  prove every name: Name { names.has(name) == has_name(before, name) }
  for index, edit mailbox in mailboxes {
    invariant every i in 0..index { are_targets_checked(before[i], mailboxes[i], before) }

    mailbox.check_targets(names)
  }
}

fn Mailbox.check_targets(edit self, names: Set<Name>) {
  claim is_later_view(old self, self) and @anchored_entries == old @anchored_entries
  claim if (old self).chain is some(chain) and any entry in chain.entries {
    entry.record is :anchor(head) and not names.has(head.mailbox)
  } {
    not @problems.is_empty()
  } else {
    @problems == old @problems
  }

  chain = @chain else return
  held = anchors.held_by(chain)
  if held.first_where(anchor => not names.has(anchor.head.mailbox)) is some(anchor) {
    @problems.push(:unknown_mailbox(anchor))
  }
}

fn Mailbox.check_mail(edit self, source: mail_file.Source, keeps_from_lines: Bool) {
  proved require identical(source.folder, @folder)
  claim is_mail_checked(old self, self)

  chain = @chain else return
  found = mail.read(source, chain.entries, keeps_from_lines) catch e {
    @problems.push(match e {
      io.Error { reason: :missing, .. } => :no_mail_file
      io.Error(error) => :unreadable(error.unquoted())
      mbox.FormatError(_) => :not_mbox
      mbox.TooLargeError(_) => panic("messages are read without a limit")
    })

    return
  }

  var outcome = coverage.compare(chain, found.messages, found.quotable)

  // A disposal below a break accounts for its placeholder too, and counts for nothing else. A
  // broken journal can be huge, so the rest of it is read only once some message doesn't match.
  if outcome is :changed(_) and @is_broken() {
    stray = journal.read_disposals(journal.open(@folder)) catch e {
      return @problems.push(:unreadable(e.unquoted()))
    }

    outcome = coverage.compare(chain, found.messages, found.quotable, stray)
  }

  match outcome {
    :changed(problem) => @problems.push(problem)
    :covered(unerased_count) => {
      @from_lines = take found.from_lines
      @unerased_count = unerased_count
      @new_mail = found.messages[chain.message_count()..found.progress.ready_count]
      @has_unfinished_mail = found.progress.is_more_arriving
    }
  }
}
