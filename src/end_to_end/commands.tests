// What `canonical`, `init`, `append` and `verify` do when no mail has been touched.
import server/scenarios {
  CommandResult, check_all_or_nothing, read_file, remove_file, run_command, start_command, wait,
  write_file,
}
import ./helpers {
  damaged, deliver, entries_of, expect_output, mail_about, replace_in, same_name, start_mailboxes,
  text_of, with_tool,
}
import ./samples { with_anchored_pair, with_waiting_mail }

test "canonical prints a message's canonical form" with scenarios {
  with_tool(() => {
    expect run_command("canonical -", input: "Subject: a\r\n b\r\n\r\nHi\r\n")
      == CommandResult { stdout: "header 14\nSubject: a b\n\n\nbody 3\nHi\n\n" }
    expect run_command("canonical x")
      == CommandResult { exit_code: 2, stderr: "mail-journal: \"x\": no such file or folder\n" }
  })
}

test "init starts a chain once, and keeps any mail that's there" with scenarios {
  with_tool(() => {
    expect run_command("init new/legal legal") == CommandResult {}
    expect read_file("new/legal/mail.mbox") == ""

    write_file("sales/mail.mbox", "From ann@example.com\n")
    expect run_command("init sales sales") == CommandResult {}
    expect read_file("sales/mail.mbox") == "From ann@example.com\n"

    first = read_file("sales/journal")
    expect first?.ends_with(" start sales\n") == true
    expect run_command("init sales other") == CommandResult {
      exit_code: 2,
      stderr: "mail-journal: \"sales/journal\": it already exists\n",
    }

    expect read_file("sales/journal") == first

    expect run_command("init other 'two words'").stderr.contains("has to be one word")
  })
}

test "init happens completely or not at all" with scenarios {
  with_tool(() => {
    write_file("sales/mail.mbox", mail_about(["a"]))
    check_all_or_nothing("init sales sales", reads: ["verify sales"])
  })
}

test "append adds each message once, after what's there" with scenarios {
  with_tool(() => {
    start_mailboxes(["sales"])
    deliver("sales", ["a", "a"])
    expect_output("append sales", 0, ["sales: added 2 messages and 0 anchors"])
    before = text_of("sales/journal")
    expect_output("append sales", 0, ["sales: added 0 messages and 0 anchors"])
    expect text_of("sales/journal") == before

    deliver("sales", ["b"])
    expect_output("append sales", 0, ["sales: added 1 message and 0 anchors"])
    expect text_of("sales/journal").starts_with(before)
    expect_output("verify sales", 0, [
      "sales: ok, 3 messages in 4 entries, 3 messages not yet anchored",
    ])
  })
}

test "--every anchors at set intervals, and outlasts a mailbox that's out of reach" with scenarios {
  with_anchored_pair(() => {
    process = start_command("append --every 10m sales legal")
    wait(1m)
    deliver("sales", ["d"])
    wait(8m)
    expect entries_of("legal").size == 4
    wait(2m)
    expect entries_of("legal")[4][3..6].join(" ") == "anchor sales 6"

    saved = text_of("legal/journal")
    remove_file("legal/journal")
    deliver("sales", ["e"])
    wait(10m)
    expect process.stdout().contains("legal: NOT CHECKED")

    write_file("legal/journal", saved)
    wait(10m)
    expect entries_of("legal")[5][3..6].join(" ") == "anchor sales 8"
    expect process.exit_code() is none
    process.signal(:kill)
  })
}

test "an interval has to be positive" with scenarios {
  with_tool(() => {
    result = run_command("append --every 0s sales")
    expect result.exit_code == 2 and result.stderr.contains("has to be more than 0s")
  })
}

test "verify counts mail that isn't in the journal yet" with scenarios {
  with_tool(() => {
    expect run_command("init mount sales") == CommandResult {}
    deliver("mount", ["a", "b"])
    expect_output("verify mount", 0, [
      "sales (mount): ok, 0 messages in 1 entry, 2 more not yet in the journal",
    ])
  })
}

test "verify reports each mailbox that it can't vouch for" with scenarios {
  with_tool(() => {
    start_mailboxes(["a", "b", "c", "d"])
    not_checked = "x: NOT CHECKED: x/journal: no such file or folder"
    expect_output("verify x a", 2, [not_checked, "a: ok, 0 messages in 1 entry"])

    replace_in("a/journal", "start a", "start z")
    write_file("b/journal", text_of("b/journal") + text_of("b/journal"))
    remove_file("c/mail.mbox")
    write_file("d/mail.mbox", "Hello\n")
    expect_output("verify x a b c d", 1, [
      not_checked,
      "a: BROKEN at entry 1: {damaged}",
      "b: BROKEN at entry 2: its link isn't the hash of the entry before it",
      "c: ALTERED: its mail file is missing",
      "d: ALTERED: its mail file isn't an mbox",
    ])
  })
}

test "two mailboxes can't have one name" with scenarios {
  with_tool(() => {
    start_mailboxes(["sales"])
    expect run_command("init other sales") == CommandResult {}
    deliver("sales", ["a"])
    saved = text_of("sales/journal")
    expect_output(
      each("append sales other", "append sales --peer other", "verify sales other"),
      2,
      ["sales: {same_name}", "sales (other): {same_name}"],
    )

    expect text_of("sales/journal") == saved
  })
}

test "two peers with one name don't stop a round" with scenarios {
  with_waiting_mail(() => {
    expect run_command("init board board") == CommandResult {}
    expect run_command("init other board") == CommandResult {}
    expect_output("append sales legal --peer board --peer other", 2, [
      "sales: added 1 message and 1 anchor",
      "legal: added 1 message and 1 anchor",
      "board: {same_name}",
      "board (other): {same_name}",
    ])
  })
}

test "a folder can't be named twice" with scenarios {
  with_tool(() => {
    start_mailboxes(["sales"])
    expect run_command("{each("append", "verify")} sales ./sales")
      == CommandResult { exit_code: 2, stderr: "mail-journal: \"./sales\" is named twice\n" }
  })
}
