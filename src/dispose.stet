// The dispose command.
import io
import time
import ./archive { Mailbox }
import ./chain { Chain, has_reason }
import ./deliveries
import ./entry { Disposal, Number, Reason }
import ./erasure
import ./journal
import ./listing
import ./mail
import ./mail_file
import ./report
import ./save_rules

// Which messages to dispose of: these, or all whose entries are from before this day, in UTC.
pub type Choice = numbers(Set<Number>) | before(time.Date)

pub data NoSuchMessage { number: Number }

NoSuchMessage is Shown {
  fn text(self) -> LogLine { "no archived message has the number {@number}" }
}

// Records a disposal for each chosen message that has none, and erases every disposed message.
// Returns the exit code.
pub fn run(folder: Path, choice: Choice, reason: Reason) -> u8 {
  claim never uses files except [
    files.read,
    journal.save,
    deliveries.make_lock_file,
    deliveries.remove_lock_file,
    deliveries.add_mail,
    erasure.write_draft,
    erasure.commit_draft,
    erasure.discard_draft,
    io.lock,
    io.File.lock,
    io.File.unlock,
  ]

  claim before journal.save(saved_in, saved) { save_rules.may_save(saved_in, saved) }

  // All that it does to a journal is to add the disposals that were asked for.
  claim before journal.save(saved_in, saved) {
    identical(saved_in, folder) and any archive.inspect_one(_, _) returned mailbox {
      mailbox.problems.is_empty()
        and mailbox.chain is some(earlier)
        and any choose(_, asked) returned chosen {
          identical(asked, choice) and adds_disposals(earlier, saved, chosen, reason)
        }
    }
  }

  // The mail file is replaced only once each message that's erased has its disposal in a journal,
  // with the reason that its placeholder gives.
  claim before erasure.commit_draft(_, _, _) {
    last erasure.write_draft(_, _, spans) returned _
      and every span in spans { is_on_record(span.number, span.reason) }
  }

  lock = journal.lock(folder) catch io.Error(e) {
    return report.refuse(Mailbox.unreadable(folder, e))
  }

  wait = wait_for_flock(folder) catch e { return report.refuse(Mailbox.unreadable(folder, e)) }
  var mailbox = archive.inspect_one(folder, keeps_from_lines: false)
  chain = mailbox.sound_chain() else return report.refuse(mailbox)
  chosen = choose(listing.rows(chain), choice)
  to_erase = all_reasons(chain, chosen, reason)
  erased_count = erase(
    folder,
    chain,
    to_erase,
    wait,
    () => record(folder, chain, chosen, reason),
  ) catch e {
    mailbox.problems.push(:unsaved(e.unquoted()))
    return report.refuse(mailbox)
  }

  _ = take lock
  recorded = chosen.size.with_noun("disposal", "disposals")
  report.say(
    mailbox,
    "recorded {recorded} and erased {erased_count.with_noun("message", "messages")}",
  )
  0
}

// Lists the messages that `run` would record a disposal for. Returns the exit code.
pub fn dry_run(folder: Path, choice: Choice) -> u8 {
  claim never uses files except [files.read, io.File.lock, io.File.unlock]

  mailbox = archive.inspect_one(folder, keeps_from_lines: true)
  chain = mailbox.sound_chain() else return report.refuse(mailbox)
  rows = listing.rows(chain)
  for number in choose(rows, choice) { listing.print(mailbox, number, rows[number - 1]) }
  0
}

// Waits as reading the mail would, and returns how much is left of the time that's allowed for
// locks. Any other trouble with the file is reported when it's read.
fn wait_for_flock(folder: Path) -> Duration {
  started = Clock.monotonic()
  _ = mail_file.settled_size(mail_file.open(folder)) catch e {
    if e.reason is :busy { fail e }
  }

  mail_file.max_lock_wait - (Clock.monotonic() - started)
}

// The chosen messages that aren't disposed of yet, lowest first.
fn choose(rows: [listing.Row], choice: Choice) -> List<Number> {
  claim fails == (choice is :numbers(numbers) and any number in numbers { number > rows.size })
  claim if succeeds {
    (every i in 1..result.size { result[i - 1] < result[i] }) and every number: Number {
      result.has(number)
        == (number <= rows.size and rows[number - 1].disposal is none and match choice {
          :numbers(numbers) => numbers.has(number)
          :before(day) => rows[number - 1].archived_at < day.start_of_day()
        })
    }
  }

  if choice is :numbers(numbers) {
    for number in numbers {
      if number > rows.size { fail NoSuchMessage { number } }
    }
  }

  var chosen = List<Number>()
  for index, row in rows {
    is_chosen = match choice {
      :numbers(numbers) => numbers.has(index + 1)
      :before(day) => row.archived_at < day.start_of_day()
    }

    if is_chosen and row.disposal is none { chosen.push(index + 1) }
  }

  chosen
}

// The reason for each message that's disposed of already, or is about to be for `reason`.
fn all_reasons(chain: Chain, chosen: [Number], reason: Reason) -> Map<Number, Str> {
  claim every number: Number {
    if result.get(number) is some(given) {
      has_reason(chain.entries, number, given) or (chosen.has(number) and given == reason)
    }
  }

  var reasons = chain.reasons()
  for number in chosen { reasons[number] = reason }
  reasons
}

// Erases the messages that have a reason here, once `record_disposals` has returned. Returns how
// many were in the file.
fn erase(
  folder: Path,
  chain: Chain,
  reasons: Map<Number, Str>,
  wait: Duration,
  record_disposals: fn() fails io.Error,
) -> Size {
  (count, replaced) = deliveries.keep_out(folder, wait, file => {
    erasure.discard_draft(folder)
    spans = mail.find(file, chain.entries, reasons)
    if spans.is_empty() {
      record_disposals()
      return (0, none)
    }

    // The draft comes first, so that nothing is recorded if it can't be written.
    {
      copied = erasure.write_draft(folder, file, spans)
      record_disposals()
      (spans.size, some(erasure.commit_draft(folder, file, copied)))
    } catch e {
      erasure.discard_draft(folder) catch _ {}  // `e` is the failure to report.
      fail e
    }
  })

  if replaced is some(old_file) { deliveries.forward_late_mail(folder, old_file) }
  count
}

fn record(folder: Path, chain: Chain, messages: [Number], reason: Reason) {
  claim before journal.save(saved_in, saved) {
    identical(saved_in, folder) and adds_disposals(chain, saved, messages, reason)
  }

  claim if succeeds {
    messages.is_empty() or any journal.save(_, saved) returned _ {
      every message in messages { has_reason(saved.entries, message, reason) }
    }
  }

  if messages.is_empty() { return }

  now = Clock.now()
  var extended = copy chain
  for message in messages { extended.add(:dispose(Disposal { message, reason }), now) }
  prove every i in 0..messages.size {
    extended.entries[chain.entries.size + i].record is :dispose(disposal)
      and disposal.message == messages[i]
      and disposal.reason == reason
  }

  journal.save(folder, extended)
}

// Whether `later` is `earlier`, followed by a disposal of each of these messages.
spec fn adds_disposals(earlier: Chain, later: Chain, messages: [Number], reason: Reason) -> Bool {
  earlier.entries.is_prefix_of(later.entries)
    and later.entries.size == earlier.entries.size + messages.size
    and every i in 0..messages.size {
      later.entries[earlier.entries.size + i].record
        == :dispose(Disposal { message: messages[i], reason })
    }
}

// Whether a journal that has been read or saved has this message's disposal, for this reason.
spec fn is_on_record(message: Number, reason: Str) -> Bool {
  (any archive.inspect_one(_, _) returned mailbox {
    mailbox.chain is some(chain) and has_reason(chain.entries, message, reason)
  }) or any journal.save(_, chain) returned _ { has_reason(chain.entries, message, reason) }
}
