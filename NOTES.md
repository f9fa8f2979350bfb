# Notes

## Open questions about the spec
- **How much of the spacing inside a MIME boundary is just folding?** A tab there counts as a space,
  but the number of spaces decides which lines mark the parts. So `boundary="x y"` may be folded with
  one space or tab as the indent. A deeper indent is how `"x  y"` is folded, which hides the parts
  from a reader, so it's reported as an alteration. A tab there can hide them from a strict reader
  too, and isn't reported.
- **Should these changes to archived mail be reported too?** They aren't, though Python's mail
  library, for one, then reads the message differently. Covering any of them needs a new kind of
  digest, and would protect only the mail that's archived after that.
  - Ending a header's line in CR CR LF, as converting a file to CR LF twice does. Other programs
    may end the header there.
  - Changing the number of spaces in a field, as in a subject or a file's name.
- **Is a fold where there was no space just folding?** No: `a@b,c@d` folded after its comma has
  gained a space, so it's an alteration.
- **Does every line that begins with "From " start a message?** Only one that goes on with a time
  and a year, just an address, a dash or nothing, as extra/mbox has it. So a delivery that begins
  with a bare `From root` makes the message above it ALTERED, until that line is given a date.
  Taking every such line would split mail whose body isn't quoted, and change its digests.
- **Must an idle archive go on anchoring?** It doesn't, so a journal's last anchors aren't anchored
  themselves until there's more mail, and dropping them fails no check. `verify` then counts the
  mail that they covered as not yet anchored. Anchoring every round would make journals grow forever.
- **Is a missing journal tampering?** It could be a disk that isn't mounted, so it's NOT CHECKED, with
  exit code 2. So is a mailbox that has been renamed. Only 0 means that nothing has changed.
- **Who is to blame when a chain and an anchor disagree?** The chain is reported, though the anchor
  could be the forgery. So a peer that makes up an anchor, or takes a mailbox's name, stops that
  mailbox from being added to for as long as it's named as a peer.
- **Which fixed rule orders a message's parts?** They're taken depth first, in the order in which
  they were written. Sorting them would let someone swap two parts unnoticed, and their order can
  decide what a reader sees, as in multipart/alternative.
- **Are the "set intervals" times or counts of messages?** Times. Each round of `append` ends by
  anchoring, and `--every` or a scheduler sets how often a round runs.
- **How do the machines reach each other?** Through files: a mount or a copy of the other's folder.
  The program opens no connections.

## Rules that must always hold
1. Two messages that differ only in line endings, or in how their headers are folded, have the same
   canonical form, as long as they nest no more than 100 levels deep.
2. If archived mail is altered in any other way, removed or reordered, verification fails. The only
   exceptions are the white space that doesn't count, as listed below, and the quoting of mail that
   was archived before quoting was covered.
3. Each entry's link equals the hash of the entry before it, and no entry is ever changed or dropped.
4. An anchor only refers to an entry that already existed in the other chain when it was written.
5. Changing any anchored entry makes verification fail, even if every later hash is worked out again.
6. An archive that nobody has tampered with always verifies, even after a crash or during a run.

## Other rules
- In a header, any run of spaces and tabs counts as one space, since programs refold with either. The
  first open question has the one exception.
- A message's header may have a From line above it, quoted or not, which counts as part of it. If a
  message or a part begins with any other line that isn't a field, it's all body.
- A message whose form has changed since the first version still verifies against the digest that
  was archived then. Refolding it, in the way that the first version got wrong, shows as an
  alteration.
- A line ending is an LF with any CRs before it, even in a binary part. A CR alone is content.
- Empty lines at the end of a message don't count. Nor do blank lines at the start of the file.
- Adding or removing a `>` before a line's "From " is an alteration, even if the line was stored
  unquoted. In a message that has such a line, a change to its own From line is reported in the
  same words: it "isn't the one that was archived".
- Everything else counts, including the From line, the case and order of fields, and the Status
  fields that mail programs write. So don't open an archive in one that saves flags.
- Each multipart and each attached message is a level, and they count together. What's over 100
  levels deep is kept as a body, and so is an attached message whose encoding isn't 7bit, 8bit or
  binary. Their headers aren't unfolded. A deeper message that was archived when each kind had a
  limit of its own is still checked in that way, which can be slow.
- Malformed mail is archived as it is. Content-Length is never used to find where a message ends.
- New mail has to go at the end of `mail.mbox`. Whatever delivers it has to hold an flock on that
  file, or make `mail.mbox.lock`. Otherwise half a message could be archived. An flock is waited for,
  but after a minute that mailbox is NOT CHECKED, and the others go on.
- The last message is left for a later round while `mail.mbox.lock` exists, if its last line has no
  ending, or if the file grew as it was read. While there's a lock file or the file is growing, a
  last line that has no ending and could be the start of a From line or of an empty line counts as
  new mail.
- Mail that isn't in the journal yet is counted by `verify`, and isn't a failure.
- A round anchors only if some mailbox is new, or has mail that another hasn't anchored. So an idle
  archive's journals don't grow.
- `append` checks what it's given as `verify` does, but doesn't need every mailbox, and doesn't check
  one peer against another. A mailbox with a problem is reported, and is neither added to nor
  anchored. The others go on.
- A second `append` to a folder exits with 2 rather than wait. With `--every`, a round that fails is
  reported, and the next one runs as usual.
- A journal is replaced whole when it grows, so its folder has to be writable. Update a copy of a
  peer's journal in the same way, by renaming, as rsync does.
- A mailbox's name is one word of at most 128 KiB, is unique and never changes. Once it has been
  anchored, `verify` always needs its folder.
- `mail.mbox` and `journal` have to be regular files, and can't be symbolic links that lead out of
  their folder.
