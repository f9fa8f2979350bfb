// The terms in which claims say what checking an archive finds.
part of archive

pub spec fn is_tampered(mailbox: Mailbox) -> Bool {
  any problem in mailbox.problems { problem.is_tampering() }
}

// A check leaves a mailbox's chain as it was read, and never takes a problem back.
pub spec fn is_later_view(before: Mailbox, after: Mailbox) -> Bool {
  identical(after.folder, before.folder)
    and after.is_peer == before.is_peer
    and after.chain == before.chain
    and before.problems.is_prefix_of(after.problems)
}

spec fn has_name(mailboxes: [Mailbox], name: Text) -> Bool {
  any mailbox in mailboxes { mailbox.chain is some(chain) and chain.name == name }
}

pub spec fn has_entry(mailboxes: [Mailbox], head: Head) -> Bool {
  any mailbox in mailboxes { mailbox.chain is some(chain) and chain.has(head) }
}

pub spec fn has_distinct_names(mailboxes: [Mailbox]) -> Bool {
  every i in 0..mailboxes.size {
    every j in 0..i {
      if mailboxes[i].chain is some(one) and mailboxes[j].chain is some(other) {
        one.name != other.name
      }
    }
  }
}

spec fn is_repeated(mailboxes: [Mailbox], name: Text) -> Bool {
  any i in 0..mailboxes.size {
    mailboxes[i].chain is some(chain) and chain.name == name and has_name(mailboxes[..i], name)
  }
}

pub spec fn shares_name(mailbox: Mailbox, mailboxes: [Mailbox]) -> Bool {
  mailbox.chain is some(chain) and is_repeated(mailboxes, chain.name)
}

spec fn is_name_checked(before: Mailbox, after: Mailbox, repeated: Set<Text>) -> Bool {
  is_later_view(before, after)
    and after.anchored_entries == before.anchored_entries
    and if before.chain is some(chain) and repeated.has(chain.name) {
      not after.problems.is_empty()
    } else {
      after.problems == before.problems
    }
}

pub spec fn is_held(anchor: Anchor, mailboxes: [Mailbox], with_peers: Bool) -> Bool {
  any holder in mailboxes {
    (with_peers or not holder.is_peer)
      and holder.chain is some(chain)
      and anchors.holds(chain, anchor)
  }
}

// Whether some mailbox has anchored an entry of this one that its chain lacks.
pub spec fn is_forked(mailbox: Mailbox, mailboxes: [Mailbox]) -> Bool {
  opaque
  mailbox.chain is some(chain) and any anchor: Anchor {
    is_held(anchor, mailboxes, not mailbox.is_peer) and anchors.is_mismatch(chain, anchor)
  }
}

// Whether `count` is how many of this mailbox's entries the others vouch for.
pub spec fn is_anchored_count(count: Int, mailbox: Mailbox, mailboxes: [Mailbox]) -> Bool {
  opaque
  if mailbox.chain is some(chain) {
    (count == 0 or any anchor: Anchor {
      is_held(anchor, mailboxes, not mailbox.is_peer)
        and anchors.vouches_for(anchor, chain)
        and anchor.head.number == count
    })
      and every anchor: Anchor {
        if is_held(anchor, mailboxes, not mailbox.is_peer) and anchors.vouches_for(anchor, chain) {
          anchor.head.number <= count
        }
      }
  }
}

spec fn is_history_checked(before: Mailbox, after: Mailbox, mailboxes: [Mailbox]) -> Bool {
  is_later_view(before, after)
    and is_anchored_count(after.anchored_entries, before, mailboxes)
    and if is_forked(before, mailboxes) {
      is_tampered(after)
    } else {
      after.problems == before.problems
    }
}

// Whether this mailbox has anchored one that isn't there.
pub spec fn lacks_target(mailbox: Mailbox, mailboxes: [Mailbox]) -> Bool {
  opaque
  mailbox.chain is some(chain) and any entry in chain.entries {
    entry.record is :anchor(head) and not has_name(mailboxes, head.mailbox)
  }
}

proof fn same_targets(before: [Mailbox], after: [Mailbox]) {
  require before.size == after.size, every i in 0..before.size { after[i].chain == before[i].chain }
  claim every i in 0..before.size {
    lacks_target(after[i], after) == lacks_target(before[i], before)
  }
}

spec fn are_targets_checked(before: Mailbox, after: Mailbox, mailboxes: [Mailbox]) -> Bool {
  is_later_view(before, after)
    and after.anchored_entries == before.anchored_entries
    and if lacks_target(before, mailboxes) {
      not after.problems.is_empty()
    } else {
      after.problems == before.problems
    }
}

spec fn are_sources_of(sources: [mail_file.Source], mailboxes: [Mailbox]) -> Bool {
  every i in 0..mailboxes.size {
    mailboxes[i].is_peer or (i < sources.size and identical(sources[i].folder, mailboxes[i].folder))
  }
}

// Whether the mail in this mailbox's folder was read, and begins with all that its chain archived,
// or the placeholders of those that it disposed of.
pub spec fn mail_matches(mailbox: Mailbox) -> Bool {
  any mail.read(source) returned found {
    identical(source.folder, mailbox.folder)
      and mailbox.chain is some(chain)
      and coverage.is_covered(chain, found.messages)
  }
}

// Whether its mail couldn't be read, or was read and doesn't match.
pub spec fn mail_fails(mailbox: Mailbox) -> Bool {
  (any mail.read(source) failed _ { identical(source.folder, mailbox.folder) })
    or any mail.read(source) returned found {
      identical(source.folder, mailbox.folder)
        and mailbox.chain is some(chain)
        and not coverage.is_covered(chain, found.messages)
    }
}

spec fn is_mail_checked(before: Mailbox, after: Mailbox) -> Bool {
  is_later_view(before, after)
    and after.anchored_entries == before.anchored_entries
    and if after.problems == before.problems {
      before.is_peer or before.chain is none or before.is_broken() or mail_matches(before)
    } else {
      mail_fails(before)
    }
}

spec fn is_checked(before: Mailbox, after: Mailbox, mailboxes: [Mailbox]) -> Bool {
  is_later_view(before, after)
    and is_anchored_count(after.anchored_entries, before, mailboxes)
    and (if is_forked(before, mailboxes) { is_tampered(after) })
    and if after.problems.is_empty() {
      (before.is_peer or before.chain is none or mail_matches(before))
        and not shares_name(before, mailboxes)
    } else {
      not before.problems.is_empty()
        or is_forked(before, mailboxes)
        or shares_name(before, mailboxes)
        or mail_fails(before)
    }
}

pub spec fn is_verified(before: Mailbox, after: Mailbox, mailboxes: [Mailbox]) -> Bool {
  is_later_view(before, after)
    and is_anchored_count(after.anchored_entries, before, mailboxes)
    and (if is_forked(before, mailboxes) { is_tampered(after) })
    and if after.problems.is_empty() {
      mail_matches(before)
        and not lacks_target(before, mailboxes)
        and not shares_name(before, mailboxes)
    } else {
      not before.problems.is_empty()
        or is_forked(before, mailboxes)
        or lacks_target(before, mailboxes)
        or shares_name(before, mailboxes)
        or mail_fails(before)
    }
}

// A mailbox that has no problem yet has the chain of a journal that was read to its end.
pub spec fn is_as_read(mailbox: Mailbox, folder: Path) -> Bool {
  identical(mailbox.folder, folder)
    and not mailbox.is_peer
    and if mailbox.problems.is_empty() { mailbox.chain is some(chain) and was_read(folder, chain) }
}

pub spec fn was_read(folder: Path, chain: Chain) -> Bool {
  any read_journal(from, _) returned found {
    identical(from, folder) and found.problems.is_empty() and found.chain == chain
  }
}
