// The terms in which claims say what any command may save in a journal.
import ./archive
import ./chain { Chain }
import ./entry { Head }
import ./journal

// Whether a journal that has been read or saved has this entry.
pub spec fn exists(head: Head) -> Bool {
  (any archive.read_journal(_, _) returned found { found.chain is some(chain) and chain.has(head) })
    or any journal.save(_, chain) returned _ { chain.has(head) }
}

// Whether the chain begins with all that was read from this folder's journal, and each anchor after
// that is of an entry that exists.
pub spec fn may_save(folder: Path, chain: Chain) -> Bool {
  any archive.read_journal(from, _) returned found {
    identical(from, folder)
      and found.problems.is_empty()
      and found.chain is some(earlier)
      and earlier.entries.is_prefix_of(chain.entries)
      and every i in earlier.entries.size..chain.entries.size {
        if chain.entries[i].record is :anchor(head) { exists(head) }
      }
  }
}
