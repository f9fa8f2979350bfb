// Anchors, by which one chain records how far another had got.
import ./chain { Chain, has_no_collision, same_head_same_history }
import ./entry { Head, Name, Number }
import ./problems { Problem }

// An anchor, with the mailbox that holds it and its place in that one's chain.
pub data Anchor { holder: Name, at: Number, head: Head }

// Whether `target` has an entry that `holder` hasn't anchored. Anchors themselves don't count, or
// each round would call for another, and the journals of an idle archive would grow forever.
pub fn is_due(holder: Chain, target: Chain) -> Bool {
  anchored = latest(holder, target.name)?.number else 0
  target.entries.find_last_where(entry => entry.record is not :anchor(_)) is some(index)
    and index >= anchored
}

// Anchors each of the other mailboxes' heads, unless that very head is anchored already.
pub fn add(edit holder: Chain, heads: [Head], now: Moment) {
  claim (old holder).entries.is_prefix_of(holder.entries)

  // All that it adds are anchors of the heads that it's given.
  claim every i in (old holder).entries.size..holder.entries.size {
    holder.entries[i].record is :anchor(head) and heads.has(head)
  }

  // And it leaves none of them out.
  claim every head in heads {
    head.mailbox == holder.name or any entry in holder.entries { entry.record == :anchor(head) }
  }

  for head in heads {
    if head.mailbox != holder.name and latest(holder, head.mailbox) != head {
      holder.add(:anchor(head), now)
    }
  }
}

// The last head of this mailbox that `holder` recorded.
fn latest(holder: Chain, mailbox: Name) -> Head? {
  for entry in reverse holder.entries {
    if entry.record is :anchor(head) and head.mailbox == mailbox { return head }
  }

  none
}

pub fn held_by(holder: Chain) -> List<Anchor> {
  claim every entry in holder.entries {
    if entry.record is :anchor(head) {
      any anchor in result { anchor.head == head }
    }
  }

  // It makes none up, and each says where it really is.
  claim every anchor in result { holds(holder, anchor) }
  claim every i in 0..holder.entries.size {
    if holder.entries[i].record is :anchor(head) {
      result.has(Anchor { holder: holder.name, at: i + 1, head })
    }
  }

  var found = List<Anchor>()
  for index, entry in holder.entries {
    if entry.record is :anchor(head) {
      found.push(Anchor { holder: holder.name, at: index + 1, head })
    }
  }

  found
}

pub spec fn holds(holder: Chain, anchor: Anchor) -> Bool {
  anchor.holder == holder.name
    and anchor.at <= holder.entries.size
    and holder.entries[anchor.at - 1].record == :anchor(anchor.head)
}

// Checks a chain against the anchors that name it, and describes the earliest that it doesn't bear
// out.
pub fn find_fork(chain: Chain, anchors: [Anchor]) -> Problem? {
  claim (result is none) == anchors.all(anchor => not is_mismatch(chain, anchor))
  claim match result {
    none => true
    some(:cut_short(at, anchor)) => is_first_mismatch(chain, anchors, anchor)
      and at == chain.entries.size + 1
      and at <= anchor.head.number
    some(:forked(earliest, anchor)) => is_first_mismatch(chain, anchors, anchor)
      and earliest <= anchor.head.number <= chain.entries.size
      and is_last_vouched_for(chain, anchors, earliest - 1, anchor.head.number - 1)
    else => false
  }

  anchor = try first_mismatch(chain, anchors)
  size = chain.entries.size
  if anchor.head.number > size { return :cut_short(size + 1, anchor) }
  agreed = last_match(chain, anchors.filter(other => other.head.number < anchor.head.number))
  :forked(agreed + 1, anchor)
}

// The number of the last entry that another mailbox vouches for, or 0 if there's none.
pub fn last_match(chain: Chain, anchors: [Anchor]) -> Size {
  claim is_last_vouched_for(chain, anchors, result, chain.entries.size)
  claim result <= chain.entries.size

  var last: Size = 0
  for anchor in anchors {
    if anchor.holder != chain.name and chain.has(anchor.head) {
      last = max(last, anchor.head.number)
    }
  }

  last
}

fn first_mismatch(chain: Chain, anchors: [Anchor]) -> Anchor? {
  claim (result is none) == anchors.all(anchor => not is_mismatch(chain, anchor))
  claim if result is some(first) { is_first_mismatch(chain, anchors, first) }

  anchors
    .filter(anchor => anchor.head.mailbox == chain.name and not chain.has(anchor.head))
    .min_by(anchor => anchor.head.number)
}

pub spec fn is_mismatch(chain: Chain, anchor: Anchor) -> Bool {
  anchor.head.mailbox == chain.name and not chain.has(anchor.head)
}

spec fn is_first_mismatch(chain: Chain, anchors: [Anchor], first: Anchor) -> Bool {
  anchors.has(first) and is_mismatch(chain, first) and every anchor in anchors {
    if is_mismatch(chain, anchor) { first.head.number <= anchor.head.number }
  }
}

pub spec fn vouches_for(anchor: Anchor, chain: Chain) -> Bool {
  anchor.holder != chain.name and chain.has(anchor.head)
}

// Whether `number` is the last entry up to `limit` that an anchor vouches for, or 0 if there's
// none.
pub spec fn is_last_vouched_for(chain: Chain, anchors: [Anchor], number: Int, limit: Int) -> Bool {
  (number == 0
      or any anchor in anchors { vouches_for(anchor, chain) and anchor.head.number == number })
    and every anchor in anchors {
      if vouches_for(anchor, chain) and anchor.head.number <= limit { anchor.head.number <= number }
    }
}

// Changing or dropping any anchored entry is found, unless the forger has a SHA-256 collision.
pub proof fn rewriting_is_found(
  original: Chain,
  forged: Chain,
  anchors: [Anchor],
  anchor: Anchor,
  index: Int,
) {
  require anchors.has(anchor), original.has(anchor.head), 0 <= index < anchor.head.number
  require forged.name == original.name, has_no_collision(original, forged)
  require index >= forged.entries.size or forged.entries[index] != original.entries[index]
  claim find_fork(forged, anchors) is not none

  if forged.has(anchor.head) { same_head_same_history(original, forged, anchor.head, index) }
}

// A fork is never said to begin after the entry that was changed, so whoever looks into it misses
// nothing.
pub proof fn no_change_is_before_the_fork(
  original: Chain,
  forged: Chain,
  anchors: [Anchor],
  index: Int,
) {
  require forged.name == original.name, has_no_collision(original, forged)
  require every anchor in anchors { not is_mismatch(original, anchor) }
  claim if find_fork(forged, anchors) is some(:forked(earliest, _)) and 0 <= index < earliest - 1 {
    forged.entries[index] == original.entries[index]
  }

  prove every anchor in anchors {
    if forged.has(anchor.head) and 0 <= index < anchor.head.number {
      forged.entries[index] == original.entries[index]
    }
  } by {
    same_head_same_history(original, forged, anchor.head, index)
  }
}
