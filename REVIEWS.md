# Reviews

## 2027-01-07, of commit 9495792
Two bugs, both from mail that's made on purpose, which anyone can send. Outside of the gaps listed
below, I found no change that passes `verify` and no lost mail.

### 1. One 2 MB message adds two and a half minutes to every run
Run `mail-journal init s s`, and write this program's output to `s/mail.mbox`:

```python
import sys
sys.stdout.write("From ann@example.com Thu Jan  7 09:00:00 2027\n"
  "Content-Type: multipart/mixed; boundary*=''b%20\n\n--b" + " " * 1000 + "\n"
  + "X-Pad: aaaaaaaaaaaa\n" * 50000 + "Content-Type: multipart/mixed; boundary=c\n\n"
  + "--b \n\n" * 160000 + "--b \nContent-Type: message/rfc822\n\nSubject: x\n\nHi\n--b --\n\n")
```

- **Right:** `append` and `verify` take under a second. README.md gives 2 seconds for a gigabyte,
  and the owner has had a 6-second message mended before ("one sender can slow every run"). With 999
  spaces in place of 1000, `append` takes 0.05 s. The version at e5e2e3f adds this very message in
  0.04 s.
- **Seen:** `append` took 151 s, `verify` then took 153 s, and a `dispose` of the message took
  306 s. The answers were right. The time grows as the square of the size: 36 s at half of both
  counts, and 1.5 s at 200 KB. Every mailbox in the run waits, until the message is disposed of.

### 2. The limit of 100 levels can fall in the wrong place, so that a fold is ALTERED
Archive this message, whose attached message is just 2 levels deep. Then change `Subject: a b` to
`Subject: a`, an LF and ` b`, and run `verify`.

```python
import sys
C = "Content-Type: multipart/mixed; boundary"
sys.stdout.write("From ann@example.com Thu Jan  7 09:00:00 2027\n"
  + C + "*=''b%20\n\n--b" + " " * 1000 + "\n"
  + (C + "*=''c%20\n\n--c \n\nx\n--c --\n--b \n") * 100
  + "Content-Type: message/rfc822\n\nSubject: a b\n\nHi\n--b --\n")
```

- **Right:** ok, by SPEC.md and rule 1 in NOTES.md. That's the answer with 999 spaces.
- **Seen:** `ALTERED at entry 2: message 1 isn't the one that was archived`, and exit code 1.
- It errs the other way too. Take 3 attached messages, each inside 50 multiparts that open in that
  way with boundaries of their own. `canonical` unfolds the innermost header, 153 levels deep,
  though NOTES.md says that it's kept as a body. With 999 spaces it is.

### Gaps for the owner to decide
README.md or NOTES.md names most of these, and some were settled before. I saw each happen.
1. **`dispose` can erase mail that nobody chose.** If a delivery dies in the middle of a line, the
   next message is archived as more of the torn one. `list` and `--dry-run` show one row, and
   disposing of it erases both, with no warning. The docs give only the like case of a bare
   `From root`, and README.md doesn't say there that both are erased.
2. **`dispose` can leave part of a message.** Mutt and Dovecot store a body unquoted, with a
   Content-Length. If it has a line such as a git patch's `From 1234abcd Mon Sep 17 00:00:00 2001`,
   it's archived as two. Disposing of the first exits with 0, and the rest stays in the file.
3. **A delivery that dies in its From line raises a false alarm.** With `From bo` at the end of the
   file and no lock file, the message above is ALTERED. It cleared when the next delivery came. A
   bare `From root` stops the mailbox until someone edits the file.
4. **A placeholder's reason can be removed unnoticed.** Cut down to its subject, it verifies as
   erased, and `dispose` doesn't put the reason back. Before the next round, a reason can also be
   reworded in both the journal and the placeholder.
5. **Whoever can write to a folder can remove anchored mail** by making up a disposal. One dated
   2019, for a message archived in 2027, was anchored and verified. Only `list` shows it.
6. **`list` and `dispose` don't see a fork.** On a mailbox that was rebuilt without one message,
   `list` printed the forged history and `dispose` erased from it. Auditors need `verify` too.
7. **Some changes that pass alter what a mail program shows.** With Python's reader, CR CR LF after
   a field hid the fields below it, and a tab in a boundary hid the parts. Taking the CRs out of a
   binary part passes, as does unquoting `>From ` in mail that an earlier version archived.
8. **A delivery that opened the file before a `dispose`, and writes after it, is lost** with no
   warning. A hard link to the mail file, even in the same folder, keeps the erased text.

### What else I tried, and found right
- 600,000 generated odd messages, archived by this version and by five earlier ones, then verified,
  changed to CR LF, and disposed of with 17 odd reasons. The file matched a model byte for byte.
- 19,000 one-character changes to archived mail and to placeholders. Each exited with 1.
- Python's mail reader shows a reason as it was given, but for the `>` before a leading "From ".
- Each kind of delivery, writing in halves, with `append`, `verify`, `list` and `dispose` at once.
  Then 150 runs of `dispose` with a kill at a random time, and writes that fail. Kills left one
  hidden, unfinished copy of the journal in the folder, which holds no mail.
- Files cut short, links, one mailbox inside another, another owner, odd starts of a file, odd times
  and numbers in a journal, odd arguments, `--every`, and 200 mailboxes.
- About 35 other messages that were made to be slow, of up to 40 MB. The worst took 3.4 s for 20 MB.

I didn't try a network file system, a real power cut, or running as a user other than root.

## 2027-01-07, a second review, of commit b7befdf
The code is the same as above, so those two bugs stand. I looked elsewhere, and found three more.
Each reports ALTERED for mail that nobody altered. Each example starts in an empty folder.

### 1. A From line with a lone CR stops the mailbox, or is erased with the message above
```sh
mail-journal init s s
printf 'From a@b Thu Jan  7 09:00:00 2027\n\nOne\n\n' >> s/mail.mbox
mail-journal append s
printf 'From "c\rd"@e Thu Jan  7 09:01:00 2027\n\nTwo\n\n' >> s/mail.mbox
mail-journal verify s
```

- **Right:** ok, with 1 more not yet in the journal. The line has the date that README.md asks for,
  and NOTES.md says that a CR alone is content and that malformed mail is archived as it is. Any
  other byte there but LF gives two messages, and Python's reader finds two in this file.
- **Seen:** `ALTERED at entry 2: message 1 isn't the one that was archived`, and exit code 1.
  `append` says the same and adds nothing, even after more mail. README.md's cure, to give the line
  a date, doesn't apply. As the file's first message, it gives `its mail file isn't an mbox`.
- If both messages arrive between two rounds, they're archived as one, and `dispose s 1` erases both
  and exits with 0.
- It takes a delivery that copies a CR from the sender's address. I had no mail server to try.

### 2. A delivery that fails and takes back its write raises a false alarm
A delivery that can't finish, as on a full disk, cuts the file back to its old size before it
unlocks. This one locks in README.md's first way. The mailbox is large just to make the timing easy.

```sh
mail-journal init s s
python3 -c 'print(("From a@b Thu Jan  7 09:00:00 2027\n\n" + "Hi\n" * 300) * 300000)' > s/mail.mbox
mail-journal append s
size=$(stat -c %s s/mail.mbox)
touch s/mail.mbox.lock
printf 'From b@c Thu Jan  7 09:01:00 2027\nSubj' >> s/mail.mbox
mail-journal verify s &
sleep 0.5; truncate -s $size s/mail.mbox; rm s/mail.mbox.lock
touch s/mail.mbox.lock  # The next delivery, which succeeds.
printf 'From accounts.payable@example.com Thu Jan  7 09:02:00 2027\n\nHi\n\n' >> s/mail.mbox
rm s/mail.mbox.lock; wait
```

- **Right:** ok, by rule 6 in NOTES.md. No archived byte changed, and README.md says that a delivery
  raises no false alarm.
- **Seen:** `ALTERED at entry 300001: message 300000 isn't the one that was archived`, and exit code
  1, every time. That needs the failed write to be shorter than the next From line.
- The likelier case is with no next delivery. Then it's `NOT CHECKED: s/mail.mbox: it's busy` and
  exit code 2, which README.md says to treat as an alarm. `append` and `list` say that too.
- The next run is ok. On a small mailbox where half of the deliveries failed, 223 of 2,678 runs
  exited with 2. With an flock in place of the lock file, none of 2,278 did.

### 3. A break in the journal blames a disposed message, and hides the one that was altered
```sh
mail-journal init s s; mail-journal init l l
printf 'From a@b Thu Jan  7 09:00:00 2027\n\nPay %s.\n\n' 1 2 3 > s/mail.mbox
mail-journal append s l; mail-journal dispose s 1 --reason Old; mail-journal append s l
sed -i '4s/message/massage/' s/journal
mail-journal verify s l
```

- **Right:** just `BROKEN at entry 4`, as without the `dispose`. README.md keeps ALTERED for a
  change "other than by `dispose`", and this disposal, in entry 6, is intact and anchored.
- **Seen:** first `ALTERED at entry 2: message 1 isn't the one that was archived`, then the break.
- Now change `Pay 2` to `Pay 9`. The report stays the same, so it never names message 2, as it does
  without the `dispose`. The exit code is rightly 1, but an auditor is sent to the wrong message.

### More gaps for the owner to decide
1. **Journals grow with the square of the number of mailboxes.** I generated a year of rounds, 10
   minutes apart with one message each. For 10 mailboxes that's 1.1 GB of journals, and a round over
   them all takes 9 s and 1.9 GB of memory. For 50, one week takes 7 s and 1 GB. README.md's figures
   count only mail.
2. **A reason without its quotes can erase another message.** `dispose s 4 --reason Request 17`
   erases messages 4 and 17 for the reason "Request", and doesn't print which it erased.
3. **Spaces in a body don't count if the parser takes it for header.** In
   `Subject: x\nDear Bob\n      Owed  Paid\nAnn   100\nTotal: 100\n\nBye\n`, Python shows a body
   from "Dear Bob" on. Moving Ann's 100 under "Paid" passes `verify`.
4. **Refolding the header that a bounce returns is ALTERED,** if it's a `text/rfc822-headers` part.
   So it is in `message/delivery-status`, `news`, `partial` and `external-body`. The docs don't say
   that these are bodies.

### What else I tried, and found right
- 120,000 generated MIME messages whose headers were known, with digests, comments and split
  boundaries. No refolding changed a digest, and each change to a body's spaces did.
- An error or a kill at each file system call of `dispose`, `append` and `verify`, about 3,000 runs.
  The archive verified after each, no mail was lost, and a second run finished the job.
- A 4.5 GB mailbox with a 2.2 GB message, which took 10.5 GB of memory, and 80,000 numbers in one
  `dispose`.
- About 230 more messages that were made to be slow. The worst took 8 s for 24 MB.
- From lines with other forms of date, CR CR LF, and From lines across the edge of a read.
- Lock files that are links, folders or pipes, odd folder names, 400 mailboxes, a peer that keeps
  replacing its journal, and `--every` for 18,000 rounds with no leak.

I didn't try a network file system, a real power cut, or a user other than root either.
