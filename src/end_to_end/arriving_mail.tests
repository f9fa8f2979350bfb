// Where a new message begins, and what a run does about one that's arriving or is taken back.
import io
import sim
import server/scenarios { remove_file, run_command, start_command, wait, write_file }
import ./helpers {
  altered, deliver, deliver_by, expect_output, mail_about, max_file_operations, replace_in,
  start_mailboxes, text_of, with_tool,
}
import ./samples {
  address, b_is_ok, cr_payment, one_is_ok, payment, placeholder_of, price, terms, unarchived,
  with_old_mail,
}

test "a CR in a sender's address doesn't stop the mailbox" with scenarios {
  with_tool(() => {
    start_mailboxes(["a"])
    write_file("a/mail.mbox", payment(1))
    expect run_command("append a").exit_code == 0
    write_file("a/mail.mbox", payment(1) + cr_payment(2))
    expect_output("verify a", 0, ["{one_is_ok}, 1 more not yet in the journal"])
    expect_output("append a", 0, ["a: added 1 message and 0 anchors"])
  })
}

test "a message with a CR in its sender's address isn't erased with another" with scenarios {
  first = each(payment(1), cr_payment(1))
  with_tool(() => {
    start_mailboxes(["a"])
    write_file("a/mail.mbox", first + cr_payment(2) + cr_payment(3) + cr_payment(4))
    expect_output("append a", 0, ["a: added 4 messages and 0 anchors"])
    expect run_command("dispose a 1 3 --reason Old").exit_code == 0
    expect text_of("a/mail.mbox")
      == placeholder_of(1, "Old") + cr_payment(2) + placeholder_of(3, "Old") + cr_payment(4)
    expect run_command("verify a").exit_code == 0
  })
}

test "the false alarm from a bare From root is cleared by giving it a date" with scenarios {
  with_tool(() => {
    start_mailboxes(["a"])
    deliver("a", ["a"])
    expect run_command("append a").exit_code == 0
    write_file("a/mail.mbox", mail_about(["a"]) + "From root\nSubject: Cron\n\nDone.\n\n")
    expect_output("verify a", 1, [altered(1)])

    replace_in("a/mail.mbox", "From root\n", "From root Thu Jan  7 09:00:00 2027\n")
    expect_output("append a", 0, ["a: added 1 message and 0 anchors"])
  })
}

test "a message that's still being delivered is left for later" with scenarios {
  with_tool(() => {
    start_mailboxes(["sales"])
    whole = mail_about(["a", "b"])
    write_file("sales/mail.mbox", whole.first_bytes(whole.size - 5))
    expect_output("append sales", 0, [
      "sales: added 1 message and 0 anchors, and left 1 message that may still be arriving",
    ])

    write_file("sales/mail.mbox", whole)
    expect_output("append sales", 0, ["sales: added 1 message and 0 anchors"])
  })
}

test "a round leaves the last message while there's a lock file, and still anchors" with scenarios {
  with_tool(() => {
    start_mailboxes(["a", "b"])
    deliver("a", ["a", "b"])
    write_file("a/mail.mbox.lock", "")
    expect_output("append a b", 0, [
      "a: added 1 message and 1 anchor, and left 1 message that may still be arriving",
      "b: added 0 messages and 1 anchor",
    ])
  })
}

test "a delivery under a lock file isn't archived in part, whenever it ends" with scenarios {
  whole = mail_about(["a", "b"])
  with_tool(() => {
    start_mailboxes(["sales"])
    write_file("sales/mail.mbox.lock", "")
    write_file("sales/mail.mbox", whole.trim_suffix("See b.\n\n"))
    process = start_command("append sales")
    wait(1ms * each(0..40))
    write_file("sales/mail.mbox", whole)
    remove_file("sales/mail.mbox.lock")
    expect process.wait_for_exit(1m) == 0

    expect run_command("append sales").exit_code == 0
    expect_output("verify sales", 0, [
      "sales: ok, 2 messages in 3 entries, 2 messages not yet anchored",
    ])
  })
}

test "a delivery under a lock file raises no false alarm, however far it has got" with scenarios {
  archived = each(mail_about([]), mail_about(["a"]))
  arriving = "From ann@example.com Thu Jan  7 09:00:00 2027\nFrom: ann\n\nHi\n\n"
  with_tool(() => {
    start_mailboxes(["sales"])
    write_file("sales/mail.mbox", archived)
    expect run_command("append sales").exit_code == 0
    saved = text_of("sales/journal")

    write_file("sales/mail.mbox.lock", "")
    for size in 1..=arriving.size {
      write_file("sales/mail.mbox", archived + arriving.first_bytes(size))
      result = run_command("verify sales")
      expect result.exit_code == 0 and result.stdout.ends_with(", 1 more not yet in the journal\n")
      expect run_command("append sales").exit_code == 0
      expect text_of("sales/journal") == saved
    }
  })
}

test "a delivery under a lock file may have stopped between a CR and its LF" with scenarios {
  with_tool(() => {
    start_mailboxes(["sales"])
    deliver("sales", ["a"])
    expect run_command("append sales").exit_code == 0
    write_file("sales/mail.mbox.lock", "")
    write_file("sales/mail.mbox", mail_about(["a"]) + "\r")
    expect_output("verify sales", 0, [
      "sales: ok, 1 message in 2 entries, 1 message not yet anchored, 1 more not yet in the journal",
    ])
  })
}

// Cuts a's mail file back, in place, and lets go of the lock file.
fn withdraw_to(size: Size) {
  io.open_to_write("a/mail.mbox").resize(size)
  io.remove("a/mail.mbox.lock")
}

// Takes the lock file, and adds this to a's mail file, in place.
fn begin_delivery(text: Str) {
  _ = io.create_new("a/mail.mbox.lock", replacing: none)
  io.open_to_write("a/mail.mbox").add(text)
}

test "a delivery that fails while verify is reading raises no alarm" with scenarios {
  next = each(none, some(unarchived))
  operation = each(1..=max_file_operations)
  archived = price + address + terms
  with_old_mail(() => {
    write_file("a/mail.mbox", archived)
    begin_delivery("From b@c Thu Jan  7 09:01:00 2027\nSubj")
    (result, _) = sim.pause_at_file_operation(
      operation,
      1m,
      () => run_command("verify a b"),
      _ => {
        withdraw_to(archived.size)
        if next is some(text) { deliver_by(:lock_file, text) }
      },
    )

    expect result.exit_code == 0 and result.stdout.starts_with("a: ok, 3 messages in 5 entries")
  })
}

// How far a delivery gets before it fails. The last doesn't quote a From line in its body.
type Attempt = empty_line | in_from_line | in_header | whole | long | unquoted

const failing_from_line = "From b@c Thu Jan  7 09:01:00 2027\n"

fn Attempt.text(self) -> Text {
  body = "Withdrawn.\n".repeat(1000)
  match self {
    :empty_line => "\n"
    :in_from_line => "\nFrom b@c Th"
    :in_header => "{failing_from_line}Subj"
    :whole => "{failing_from_line}\n{"Withdrawn. ".repeat(4)}\n\n"
    :long => "{failing_from_line}\n{body}"
    :unquoted => "{failing_from_line}\n{body}{failing_from_line}\n{body}"
  }
}

// What's delivered once it has.
type Sequel = nothing | same_size | several | unfinished

fn Sequel.text(self, withdrawn_size: Size) -> Text {
  head = "From accounts.payable@example.com Thu Jan  7 09:02:00 2027\n\n"
  match self {
    :nothing => ""
    :same_size => "{head}{"x".repeat(max(withdrawn_size - head.size - 2, 0))}\n\n"
    :several => "{head}{"Kept.\n".repeat(800)}\n".repeat(5)
    :unfinished => head[..20]
  }
}

test "whenever a delivery fails, a run sees just the mail that stays" with scenarios {
  set_time_limit(120s)
  command = each("verify a", "list a", "append a")
  withdrawn = each(Attempt.all).text()
  sequel = each(Sequel.all)
  archived = mail_about(["a", "b".repeat(3000)])
  next = sequel.text(withdrawn.size)
  with_tool(() => {
    start_mailboxes(["a"])
    write_file("a/mail.mbox", archived)
    expect run_command("append a").exit_code == 0
    saved = text_of("a/journal")

    for operation in 1..=max_file_operations {
      write_file("a/journal", saved)
      write_file("a/mail.mbox", archived)
      io.remove("a/mail.mbox.lock")
      begin_delivery(withdrawn)
      (result, failed) = sim.pause_at_file_operation(
        operation,
        1m,
        () => run_command(command),
        _ => {
          withdraw_to(archived.size)
          begin_delivery(next)
          if sequel is not :unfinished { io.remove("a/mail.mbox.lock") }
        },
      )

      expect result.exit_code == 0
      if failed is none { return }

      // What comes before an unquoted From line can't be told from a whole message, if the run has
      // finished reading by the time that it's withdrawn.
      if withdrawn.count("From ") < 2 { expect run_command("verify a").exit_code == 0 }
    }

    panic("the run has more file operations than were tried")
  })
}

test "a file that's cut into its archived mail fails, even under a delivery" with scenarios {
  with_old_mail(() => {
    write_file("a/mail.mbox", price + address + terms.trim_suffix(each("d.\n\n", "Agreed.\n\n")))
    begin_delivery(each(Attempt.all).text())
    expect_output("verify a b", 1, [altered(3), b_is_ok])
  })
}
