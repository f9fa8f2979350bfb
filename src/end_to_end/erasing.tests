// `dispose` erases what it has recorded and nothing else, whatever happens meanwhile.
import file_details
import io
import sim
import server/scenarios {
  CommandResult, check_concurrent, power_loss, remove_file, run_command, start_command, wait,
  write_file,
}
import ./helpers {
  Courier, deliver_by, entries_of, expect_output, files_of_a, mail_about, max_file_operations,
  start_mailboxes, text_of, with_tool,
}
import ./samples {
  address, b_has_anchored, b_is_ok, dispose_second, later_records, placeholder_of, price,
  refolded_placeholder, second_placeholder, terms, unarchived, with_disposals, with_old_mail,
}

test "dispose erases a message, and the archive still verifies" with scenarios {
  with_old_mail(() => {
    expect_output(dispose_second, 0, ["a: recorded 1 disposal and erased 1 message"])
    expect text_of("a/mail.mbox") == price + second_placeholder() + terms + unarchived
    expect io.list_names("a") == ["journal", "journal.lock", "mail.mbox"]
    expect_output("verify a b", 0, [
      "a: ok, 3 messages in 6 entries, 1 more not yet in the journal; 1 disposed of, 1 not yet anchored",
      b_is_ok,
    ])

    expect_output("append b --peer a", 0, ["b: added 0 messages and 1 anchor"])
    expect_output("verify a b", 0, [
      "a: ok, 3 messages in 6 entries, 1 more not yet in the journal; 1 disposed of",
      b_has_anchored,
    ])

    for command in [dispose_second, "dispose a 2 --reason 'Asked twice'"] {
      expect_output(command, 0, ["a: recorded 0 disposals and erased 0 messages"])
      expect text_of("a/mail.mbox") == price + second_placeholder() + terms + unarchived
    }
  })
}

test "dispose also erases what an earlier run chose, and removes its draft" with scenarios {
  with_disposals(() => {
    write_file("a/mail.mbox.disposing", terms)
    expect_output("dispose a --before 2020-01-02 --reason 'Court order 9'", 0, [
      "a: recorded 1 disposal and erased 2 messages",
    ])

    expect text_of("a/mail.mbox")
      == placeholder_of(1, "Retention ended")
        + refolded_placeholder
        + placeholder_of(3, "Court order 9")
    expect io.list_names("a") == ["journal", "journal.lock", "mail.mbox"]
    power_loss()
    expect scenarios.count_files_containing("Agreed.") == 0
    expect_output("verify a b", 0, [
      "a: ok, 3 messages in 8 entries; 3 disposed of, 2 not yet anchored",
      b_has_anchored,
    ])
  })
}

// Messages that are stored in odd ways.
table Stored  | text: Str {
  plain       | "From a@b Thu Jan  7 09:00:00 2027\nA: b\n\nHi\n\n"
  crlf        | "From a@b\r\nA: b\r\n c\r\n\r\nHi\r\n\r\n"
  no_gap      | "From -\nA: b\n\nHi\n"
  wide_gap    | "From a@b\n\nHi\n\n\n\n"
  empty       | "From a@b\n"
  quoted      | "From a@b\n>From a@b\n\n>>From here\nFrom there\n\n"
  with_length | "From a@b\nContent-Length: 13\n\nHi\n\n"
}

type Mailings = List<(Stored, Bool)> where it.size <= 6

test "every byte but those of the chosen messages stays" (mailings: Mailings) with scenarios {
  (blank_lines, indent) = each(("", ""), ("\n \r\n", ""), ("\n", "\t"))
  arriving = "From a@b\nSubject: Hal"
  var before = copy blank_lines, after = copy blank_lines, numbers = ""
  for index, (stored, is_chosen) in mailings + [(Stored.plain, true)] {
    text = "{if index == 0 { indent } else { "" }}{stored.text}"
    before.add(text)
    after.add(if is_chosen { placeholder_of(index + 1, "Expired") } else { text })
    if is_chosen { numbers.add(" {index + 1}") }
  }

  with_tool(() => {
    start_mailboxes(["a"])
    write_file("a/mail.mbox", before + arriving)
    expect run_command("append a").exit_code == 0
    expect run_command("dispose a{numbers} --reason Expired").exit_code == 0
    expect text_of("a/mail.mbox") == after + arriving
    expect run_command("verify a").exit_code == 0
  })
}

test "the mail file keeps its owner and permissions, and a link to it stays" with scenarios {
  with_old_mail(() => {
    io.make_folders("a/store")
    io.rename("a/mail.mbox", "a/store/2019")
    file_details.make_symlink("store/2019", "a/mail.mbox")
    file_details.chown("a/store/2019", 8, 12)
    file_details.chmod("a/store/2019", 0o2660)
    expect run_command(dispose_second).exit_code == 0

    expect file_details.link_target("a/mail.mbox") == "store/2019".bytes
    expect text_of("a/store/2019") == price + second_placeholder() + terms + unarchived
    now = file_details.metadata_of(io.open("a/mail.mbox"))
    expect (now.user, now.group, now.mode) == (8, 12, 0o2660)
  })
}

test "dispose records nothing if the mail file's owner can't be kept" with scenarios {
  with_old_mail(() => {
    file_details.chown("a/mail.mbox", 8, 12)
    file_details.chmod("a/mail.mbox", 0o666)
    file_details.chown("a", 1000, 12)
    file_details.chown("a/journal", 1000, 12)
    scenarios.main_host().edit_disk(disk => { disk.user = 1000 })
    before = files_of_a()
    expect_output(dispose_second, 2, ["a: NOT SAVED: a/mail.mbox.disposing: access is denied"])
    expect files_of_a() == before
  })
}

test "whatever fails, there's no false alarm, and running dispose again finishes" with scenarios {
  with_old_mail(() => {
    first = simulate(() => run_command(dispose_second))
    expect run_command("verify a b").exit_code == 0
    deliver_by(:flock, mail_about(["news"]))
    if first.exit_code != 0 {
      io.remove("a/mail.mbox.lock", durable: false)
      expect run_command(dispose_second).exit_code == 0
    }

    power_loss()
    expect later_records() == ["dispose 2 Erasure request 17"]
    expect text_of("a/mail.mbox")
      == price + second_placeholder() + terms + unarchived + mail_about(["news"])
    expect scenarios.count_files_containing("High Street") == 0
    expect not io.exists("a/mail.mbox.lock") and run_command("verify a b").exit_code == 0
  })
}

test "a reason that's recorded before a crash is the one that the next run writes" with scenarios {
  with_old_mail(() => {
    _ = simulate(() => run_command(dispose_second))
    io.remove("a/mail.mbox.lock", durable: false)
    reason = if later_records().is_empty() { "Asked twice" } else { "Erasure request 17" }
    expect run_command("dispose a 2 --reason 'Asked twice'").exit_code == 0
    expect later_records() == ["dispose 2 {reason}"]
    expect text_of("a/mail.mbox") == price + placeholder_of(2, reason) + terms + unarchived
  })
}

test "dispose works between rounds, and exits with 2 during one" with scenarios {
  with_old_mail(() => {
    flock = io.lock("a/mail.mbox")
    process = start_command("append a b --every 10m")
    wait(10s)
    expect run_command(dispose_second)
      == CommandResult { exit_code: 2, stderr: "mail-journal: another run is appending to a\n" }

    _ = take flock
    wait(1m)
    expect run_command(dispose_second).exit_code == 0
    wait(10m)
    expect entries_of("b")[3][3..6].join(" ") == "anchor a 8"
    process.signal(:kill)
  })
}

test "a run that only reads raises no false alarm, whenever dispose runs" with scenarios {
  reader = each("verify a b", "list a", "{dispose_second} --dry-run")
  with_old_mail(() => check_concurrent(reader, dispose_second, reads: ["verify a b"]))
}

test "a dispose that's under way raises no false alarm, and loses no other run's work"
    with scenarios {
  other = each("verify b a", "append a b", "append b --peer a", "dispose a 1 --reason Expired")
  operation = each(1..=max_file_operations)
  with_old_mail(() => {
    (first, second) = sim.pause_at_file_operation(
      operation,
      5m,
      () => run_command(dispose_second),
      _ => run_command(other),
    )
    if operation == max_file_operations { expect second is none }

    for result in [first, second else first] {
      expect result.exit_code == 0 or result.stderr.contains("another run is appending")
    }

    expect run_command("verify a b").exit_code == 0
    expect text_of("a/mail.mbox").contains("High Street") == (first.exit_code != 0)
  })
}

test "dispose gives up after a minute in all, and leaves a delivery's locks alone" with scenarios {
  (flock_time, has_lock_file) = each((0s, true), (40s, true), (59s, true), (2m, true), (2m, false))
  with_old_mail(() => {
    if has_lock_file { write_file("a/mail.mbox.lock", "1234") }
    before = files_of_a()
    flock = io.lock("a/mail.mbox")
    process = start_command(dispose_second)
    expect process.wait_for_exit(min(flock_time, 59s)) is none
    if flock_time < 1m { _ = take flock }

    expect process.wait_for_exit(59s - min(flock_time, 59s)) is none
    expect process.wait_for_exit(2s) == 2
    expect process.stdout().contains("a/mail.mbox") and files_of_a() == before
  })
}

test "dispose holds neither kind of lock while it waits for the other" with scenarios {
  with_old_mail(() => {
    write_file("a/mail.mbox.lock", "")
    process = start_command(dispose_second)
    wait(10s)
    flock = io.lock("a/mail.mbox", wait: 1s)
    remove_file("a/mail.mbox.lock")
    expect scenarios.consistently(10s, () => not io.exists("a/mail.mbox.lock"))

    _ = take flock
    expect process.wait_for_exit(10s) == 0
    expect later_records() == ["dispose 2 Erasure request 17"] and not io.exists("a/mail.mbox.lock")
  })
}

test "dispose holds both kinds of lock for as long as it has a draft" with scenarios {
  operation = each(1..=max_file_operations)
  with_old_mail(() => {
    _ = sim.pause_at_file_operation(
      operation,
      1m,
      () => run_command(dispose_second),
      _ => {
        if io.exists("a/mail.mbox.disposing") {
          expect io.exists("a/mail.mbox.lock")
          expect io.lock("a/mail.mbox", wait: 0s) fails io.Error { reason: :busy, .. }
        }
      },
    )
  })
}

test "dispose erases no other mail if the file is rewritten while it waits" with scenarios {
  (rewritten, exit_code, expected) = each(
    (price + terms, 2, price + terms),
    (price + "", 2, price + ""),
    ("\n\n" + price + address + terms, 0, "\n\n" + price + second_placeholder() + terms),
  )

  with_old_mail(() => {
    write_file("a/mail.mbox.lock", "")
    process = start_command(dispose_second)
    wait(1s)
    write_file("a/mail.mbox", rewritten)
    remove_file("a/mail.mbox.lock")
    expect process.wait_for_exit(1m) == exit_code
    expect text_of("a/mail.mbox") == expected and not io.exists("a/mail.mbox.lock")
  })
}

test "mail that arrives at any point of a dispose is kept" with scenarios {
  courier = each(Courier.all)
  operation = each(1..=max_file_operations)
  arriving = mail_about(["news"])
  with_old_mail(() => {
    (result, delivered) = sim.pause_at_file_operation(
      operation,
      1ms,
      () => run_command(dispose_second),
      _ => deliver_by(courier, arriving),
    )
    if delivered is none { return }

    expect operation < max_file_operations and result.exit_code == 0
    expect text_of("a/mail.mbox") == price + second_placeholder() + terms + unarchived + arriving
  })
}

test "mail that's written to the replaced file a second later is moved, for good" with scenarios {
  with_old_mail(() => {
    old_file = io.open_to_write("a/mail.mbox")
    process = start_command(dispose_second)
    for subject in ["late", "later"] {
      wait(1.5s)
      old_file.add(mail_about([subject]))
    }

    expect process.wait_for_exit(1m) == 0
    power_loss()
    expect text_of("a/mail.mbox")
      == price + second_placeholder() + terms + unarchived + mail_about(["late", "later"])
  })
}
