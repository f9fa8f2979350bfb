// Rounds that meet another run, a lock, a crash or a power cut.
import io
import tasks
import server/scenarios { check_concurrent, power_loss, run_command, start_command }
import ./helpers { deliver, expect_output, mail_about, start_mailboxes, with_tool }
import ./samples { legal_ok, with_waiting_mail }

table Concurrent | arguments: Str {
  both           | "append sales legal"
  reversed       | "append legal sales"
  sales          | "append sales --peer legal"
  legal          | "append legal --peer sales"
  verify         | "verify legal sales"
}

// Expects a sound archive, whose waiting mail one more round archives and anchors.
fn expect_finishes() {
  expect run_command("verify sales legal").exit_code == 0
  expect run_command("append sales legal").exit_code == 0
  power_loss()
  [sales, legal] = run_command("verify sales legal").stdout.lines() else panic("expected two lines")
  expect sales.starts_with("sales: ok, 3 messages in") and sales.ends_with("entries")
  expect legal.starts_with("legal: ok, 2 messages in") and legal.ends_with("entries")
}

test "runs at the same time raise no false alarm, and lose nothing" with scenarios {
  set_time_limit(120s)
  commands = [each(Concurrent.all).arguments, each(Concurrent.all).arguments]
  with_waiting_mail(() => {
    results = simulate(only: [], () => tasks.map_index(2, index => run_command(commands[index])))
    for result in results {
      expect result.exit_code == 0 or result.stderr.contains("another run is appending")
    }

    expect_finishes()
  })
}

test "verify sees one moment's journals, whenever a round runs" with scenarios {
  with_tool(() => {
    start_mailboxes(["sales", "legal"])
    deliver("sales", ["a"])
    check_concurrent("verify sales legal", "append sales legal", reads: ["verify sales legal"])
  })
}

test "a mail file that stays locked holds up the others for only a minute" with scenarios {
  (command, legal) = each(
    ("append", "legal: added 1 message and 0 anchors"),
    ("verify", "{legal_ok}, 1 more not yet in the journal"),
  )

  with_waiting_mail(() => {
    lock = io.lock("sales/mail.mbox")
    process = start_command("{command} sales legal")
    expect process.wait_for_exit(59s) is none
    expect process.wait_for_exit(2s) == 2
    [first, second] = process.stdout().lines() else panic("expected two lines")
    expect first.starts_with("sales: NOT CHECKED: sales/mail.mbox") and second == legal

    _ = take lock
    expect_finishes()
  })
}

test "a round anchors every mailbox, even if nobody reads its output" with scenarios {
  with_waiting_mail(() => {
    process = start_command("append sales legal")
    process.close_output()
    expect process.wait_for_exit(1m) == 141
    expect_output("verify sales legal", 0, [
      "sales: ok, 3 messages in 7 entries",
      "legal: ok, 2 messages in 6 entries",
    ])
  })
}

test "whatever fails, the archive verifies, and the next round finishes" with scenarios {
  with_waiting_mail(() => {
    _ = simulate(() => run_command("append sales legal"))
    expect_finishes()
  })
}

test "a peer never anchors an entry that a power cut could still lose" with scenarios {
  with_waiting_mail(() => {
    _ = simulate(() => run_command("append sales"))
    expect run_command("append legal --peer sales").exit_code == 0
    power_loss()
    expect_finishes()
  })
}

test "mail that's in a journal survives a power cut, even if it wasn't synced" with scenarios {
  with_tool(() => {
    start_mailboxes(["sales"])
    io.open_to_write("sales/mail.mbox").add(mail_about(["a"]))
    expect_output("append sales", 0, ["sales: added 1 message and 0 anchors"])
    power_loss()
    expect_output("verify sales", 0, [
      "sales: ok, 1 message in 2 entries, 1 message not yet anchored",
    ])
  })
}
