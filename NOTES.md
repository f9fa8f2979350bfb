# Notes

## Open questions about the spec
- **Which fixed rule orders a message's parts?** They're taken depth first, in the order in which
  they were written. Sorting them would let someone swap two parts unnoticed, and their order can
  decide what a reader sees, as in multipart/alternative.
- **Are the "set intervals" times or counts of messages?** Times. Each round of `append` ends by
  anchoring, and `--every` or a scheduler sets how often a round runs.
- **How do the machines reach each other?** Through files: a mount or a copy of the other's folder.
  The program opens no connections.

## Rules that must always hold
1. Two messages that differ only in line endings, or in how their headers are folded, have the same
   canonical form.
2. If archived mail is altered in any other way, removed or reordered, verification fails.
3. Each entry's link equals the hash of the entry before it, and no entry is ever changed or dropped.
4. An anchor only refers to an entry that already existed in the other chain when it was written.
5. Changing any anchored entry makes verification fail, even if every later hash is worked out again.
6. An archive that nobody has tampered with always verifies, even after a crash or during a run.
