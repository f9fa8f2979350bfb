# Notes

## Open questions about the spec
None.

## Rules that must always hold
1. Up to 100 levels deep, two messages that differ only in line endings, or in how their headers are
   folded, have the same canonical form.
2. If archived mail is altered in any other way, removed or reordered, verification fails. That
   includes adding, removing or changing any visible character. The only exceptions are those that
   README.md lists as going unreported, and a disposed message's own placeholder, which gives the
   reason in its disposal or none. So an anchored message can't leave the archive unnoticed: either
   verification fails, or `list` shows its disposal.
3. Each entry's link equals the hash of the entry before it, and no entry is ever changed or
   dropped. Changing an anchored one makes verification fail, even if every later hash is worked out
   again.
4. An entry refers only to what already exists. An anchor is of an entry that the other chain had
   when it was written. A disposal is of a message that's earlier in its chain and has no other.
5. An archive that nobody has tampered with always verifies, whichever build wrote it, and even
   after a crash, while a delivery fails, or during any run. A change that an older build would
   report is still reported, other than a disposal, and where those two clash, the report wins.
   README.md lists the false alarms that remain.
6. Once a real `dispose` exits with 0, nothing that the program keeps holds the text that was
   archived as a disposed message.
7. `dispose` erases only messages that have a disposal, and nothing when it refuses its arguments.
   It never loses or changes other mail, even if that arrives meanwhile, so long as its delivery
   locks the file as README.md says. Any delivery that can't is paused for a `dispose`.

## Other rules

### What counts as a change
- In a MIME boundary the number of spaces counts, since it decides which lines mark the parts.
  `boundary="x y"` may be folded with one space or tab as the indent. A deeper indent is how
  `"x  y"` is folded, so it's an alteration.
- A fold where there was no space is an alteration, as when `a@b,c@d` is folded after its comma.
- A message's parts are taken in the order in which they were written, so swapping two is an
  alteration.
- A message's header may have a From line above it, quoted or not, which counts as part of it. If a
  message or a part begins with any other line that isn't a field, it's all body. So is an attached
  message whose encoding isn't 7bit, 8bit or binary.
- A line ending is an LF with any CRs before it. A CR alone is content, but a file whose lines all
  end in one isn't an mbox.
- In a message with a line that begins "From ", quoted or not, a change to its own From line is
  reported in the same words as any other: it "isn't the one that was archived".
- The case and order of fields count, and so do the Status fields that mail programs write. So don't
  open an archive in one that saves flags.

### Reading mail
- Malformed mail is archived as it is. Content-Length is never used to find where a message ends.
- A From line's date needs just a time and a year.
- The last message is left for a later round while `mail.mbox.lock` exists, if its last line has no
  ending, or if the file changed as it was read. While there's a lock file or the file is changing,
  a last line that has no ending and could be the start of a From line or of an empty line counts as
  new mail.
- A run goes by the mail file as it was when the run began to read it. So it may count a message as
  not yet in the journal that a failed delivery has since taken back.
- Mail that isn't in the journal yet is counted by `verify`, and isn't a failure.

### Rounds and mailboxes
- A round anchors only if some mailbox is new, or has mail or a disposal that another hasn't
  anchored. So an idle archive's journals don't grow.
- `append` checks what it's given as `verify` does, but doesn't need every mailbox, and doesn't
  check one peer against another. A mailbox with a problem is reported, and is neither added to nor
  anchored. The others go on. One whose flock is held for a minute is NOT CHECKED.
- When a chain and an anchor disagree, the chain is reported, though the anchor could be the
  forgery. So a peer that makes up an anchor, or takes a mailbox's name, stops that mailbox from
  being added to for as long as it's named as a peer.
- A second `append` or `dispose` in a folder exits with 2 rather than wait. With `--every`, a round
  that fails is reported, and the next one runs as usual. `list` and `--dry-run` work at any time.
- A journal is replaced whole when it grows, so its folder has to be writable. Update a copy of a
  peer's journal in the same way, by renaming, as rsync does.
- A mailbox's name is one word of at most 128 KiB, and never changes.
- `mail.mbox` and `journal` have to be regular files, and can't be symbolic links that lead out of
  their folder.

### Disposals
- A reason is kept exactly as it's given. Its length is in Unicode code points, and it can't be
  blank or have a control character. Line separators, marks that change the direction of text and
  bytes that aren't UTF-8 count as those.
- `dispose` takes numbers in any order, and passes over one that's repeated or disposed of already.
  If it chooses nothing, it still erases what earlier runs left. A problem with the mailbox is
  reported before a number that no message has.
- A message is erased from the start of its From line to the start of the next, so the empty lines
  after it go too. A placeholder is written with LF endings, whatever the file has.
- A disposal at or below a break in the journal counts for nothing but its own placeholder, and not
  even for that if the message has a disposal above the break.
- Mail that merely reads like a placeholder is archived like any other, whatever reason it gives. If
  it's disposed of, and is its own placeholder with that reason or none, there's nothing to erase.
- `dispose` records nothing if it gives up on a lock, or can't make a new mail file with the old
  one's owner and permissions. If `mail.mbox` is a symbolic link, the file that it leads to is
  replaced, but a link that goes out of the folder and back in is refused.
- Mail that's moved from a replaced file goes at the end of the new one. If it's still coming after
  a minute, `dispose` exits with 2.
