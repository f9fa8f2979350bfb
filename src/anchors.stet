// Anchors, by which one chain records how far another had got.
import ./chain { Chain }
import ./entry { Head, Name }

// Whether `target` has an entry that `holder` hasn't anchored. Anchors themselves don't count, or
// each round would call for another, and the journals of an idle archive would grow forever.
pub fn is_due(holder: Chain, target: Chain) -> Bool {
  anchored = latest(holder, target.name)?.number else 0
  target.entries.find_last_where(entry => entry.record is not :anchor(_)) is some(index)
    and index >= anchored
}

// Anchors each of the other mailboxes' heads, unless that very head is anchored already.
pub fn add(edit holder: Chain, heads: [Head], now: Moment) {
  for head in heads {
    if head.mailbox != holder.name and latest(holder, head.mailbox) != head {
      holder.add(:anchor(head), now)
    }
  }
}

// The last head of this mailbox that `holder` recorded.
pub fn latest(holder: Chain, mailbox: Name) -> Head? {
  for entry in reverse holder.entries {
    if entry.record is :anchor(head) and head.mailbox == mailbox { return head }
  }

  none
}
