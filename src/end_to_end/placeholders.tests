// What may stand in a disposed message's place.
import server/scenarios { run_command, write_file }
import ./helpers {
  add_entries, altered, deliver, expect_output, files_of_a, from_line_changed, missing, replace_in,
  start_mailboxes, text_of, with_tool,
}
import ./samples {
  address, b_has_anchored, b_is_ok, bare_placeholder, placeholder_of, price, refolded_placeholder,
  terms, unarchived, with_disposals, with_old_mail,
}

test "verify counts disposals, and append anchors them and goes on archiving" with scenarios {
  with_disposals(() => {
    expect_output("verify a b", 0, [
      "a: ok, 3 messages in 7 entries; 2 disposed of, 1 not yet anchored, 1 still in the file",
      b_has_anchored,
    ])

    expect_output("append b --peer a", 0, ["b: added 0 messages and 1 anchor"])
    replace_in("a/mail.mbox", price, bare_placeholder(1))
    deliver("a", ["d"])
    expect_output("append a", 0, ["a: added 1 message and 0 anchors"])
    expect_output("verify a b", 0, [
      "a: ok, 4 messages in 8 entries, 1 message not yet anchored; 2 disposed of",
      "b: ok, 0 messages in 4 entries",
    ])
  })
}

test "a message's place holds it, or its own placeholder if it's disposed of" with scenarios {
  (before, after, expected) = each(
    ("Pay 100", "Pay 900", altered(1)),
    ("From ann", "From eve", from_line_changed(1)),
    ("Message 2", "Message 1", altered(2)),
    ("Message 2", "Message 02", altered(2)),
    ("1970", "1971", altered(2)),
    ("disposed of\r\n", "disposed of\r\n\r\nPay 900.\r\n", altered(2)),
    (refolded_placeholder, "", altered(2)),
    (refolded_placeholder + terms, "", missing(2)),
    (terms, bare_placeholder(3), altered(3)),
  )

  with_disposals(() => {
    replace_in("a/mail.mbox", before, after)
    expect_output("verify a b", 1, [expected, b_has_anchored])
    expect_output("append a", 1, [expected])
  })
}

// Messages 1 and 2 are disposed of, and their placeholders give their reasons.
fn with_reasons(scene: fn()) {
  with_old_mail(() => {
    add_entries("a", [
      "2027-01-06T09:00:00.000Z dispose 2 Löschantrag Nr. 17, geprüft",
      "2027-01-06T09:00:00.000Z dispose 1 From now on",
    ])
    write_file(
      "a/mail.mbox",
      placeholder_of(1, ">From now on") + placeholder_of(2, "Löschantrag Nr. 17, geprüft") + terms,
    )
    scene()
  })
}

test "a placeholder with its disposal's reason is erased, however it's folded" with scenarios {
  with_reasons(() => {
    part = each(text_of("a/mail.mbox"), placeholder_of(2, "Löschantrag Nr. 17, geprüft"))
    refolded = part.replace("; charset", each("; charset", ";\n\tcharset"))
    replace_in("a/mail.mbox", part, refolded.replace("\n", each("\n", "\r\n")))
    expect_output("append b --peer a", 0, ["b: added 0 messages and 1 anchor"])
    expect_output("verify a b", 0, [
      "a: ok, 3 messages in 7 entries; 2 disposed of",
      b_has_anchored,
    ])

    before = files_of_a()
    expect_output("dispose a 2 --reason 'Asked twice'", 0, [
      "a: recorded 0 disposals and erased 0 messages",
    ])
    expect files_of_a() == before
  })
}

test "a placeholder with another reason, or with more text, is altered" with scenarios {
  reason = "Löschantrag Nr. 17, geprüft"
  (before, after, expected) = each(
    ("Nr. 17", "Nr. 18", altered(2)),
    ("Nr. 17", "Nr.  17", altered(2)),
    ("Nr. 17", "Nr.\n 17", altered(2)),
    (reason, " {reason}", altered(2)),
    (reason, "{reason} ", altered(2)),
    (reason, "\n{reason}", altered(2)),
    (reason, "{reason}\nIt was only spam.", altered(2)),
    (reason, "{reason}\n\nIt was only spam.", altered(2)),
    (reason, "", altered(2)),
    (reason, ">From now on", altered(2)),
    (">From now on", "From now on", altered(1)),
    (">From now on", ">>From now on", altered(1)),
    ("utf-8", "utf-7", altered(1)),
    ("Content-Type: text/plain; charset=utf-8\n", "", altered(1)),
    (terms, placeholder_of(3, reason), altered(3)),
  )

  with_reasons(() => {
    replace_in("a/mail.mbox", before, after)
    expect_output("verify a b", 1, [expected, b_is_ok])
    expect_output(each("append a", "list a", "dispose a 3 --reason Expired"), 1, [expected])
  })
}

test "more text after a placeholder is altered at the end of the file too" with scenarios {
  with_old_mail(() => {
    add_entries("a", ["2027-01-06T09:00:00.000Z dispose 3 Retention ended"])
    longer = placeholder_of(3, "Retention ended\nIt was only spam.")
    write_file("a/mail.mbox", price + address + longer)
    expect_output("verify a b", 1, [altered(3), b_is_ok])
  })
}

test "a reason is written as it was given, and can't start a message" with scenarios {
  (quote, reason) = each(
    ("", "  Löschantrag  Nr. 17, geprüft "),
    ("", "\u{1f4e8}".repeat(200)),
    ("", "Subject: =46 --b"),
    ("", "From"),
    ("", " From a@b"),
    (">", "From "),
    (">", "From a@b"),
    (">", "From - Thu Jan  7 09:00:00 2027"),
    (">", "From the court"),
    (">", ">>From the court"),
  )

  with_old_mail(() => {
    command = "dispose a 2 --reason '{reason}'"
    expect_output(command, 0, ["a: recorded 1 disposal and erased 1 message"])
    expect text_of("a/mail.mbox") == price + placeholder_of(2, quote + reason) + terms + unarchived
    expect_output(command, 0, ["a: recorded 0 disposals and erased 0 messages"])
    expect_output("append a b", 0, [
      "a: added 1 message and 1 anchor",
      "b: added 0 messages and 1 anchor",
    ])
    expect_output("verify a b", 0, [
      "a: ok, 4 messages in 8 entries; 1 disposed of",
      b_has_anchored,
    ])
  })
}

test "mail that reads like a placeholder is archived and disposed of like any other"
    with scenarios {
  with_tool(() => {
    start_mailboxes(["a"])
    own = each(bare_placeholder(1), placeholder_of(1, "Spam"))
    write_file("a/mail.mbox", own + each(own, placeholder_of(2, "Expired")))
    expect_output("append a", 0, ["a: added 2 messages and 0 anchors"])
    expect_output("verify a", 0, ["a: ok, 2 messages in 3 entries, 2 messages not yet anchored"])
    expect_output("dispose a 1 2 --reason Spam", 0, [
      "a: recorded 2 disposals and erased 1 message",
    ])
    expect text_of("a/mail.mbox") == own + placeholder_of(2, "Spam")
    expect_output("verify a", 0, [
      "a: ok, 2 messages in 5 entries, 2 messages not yet anchored; 2 disposed of, 2 not yet anchored",
    ])
  })
}

test "a quoted reason raises no false alarm, however like its placeholder the message was"
    with scenarios {
  erased = placeholder_of(1, ">From now on")
  original = each(
    placeholder_of(1, "Undeliverable"),
    erased.replace("MAILER-DAEMON", "ann@example.com"),
    erased.replace(">From", "From"),
  )

  with_tool(() => {
    start_mailboxes(["a"])
    write_file("a/mail.mbox", original)
    expect run_command("append a").exit_code == 0
    add_entries("a", ["2027-01-06T09:00:00.000Z dispose 1 From now on"])
    write_file("a/mail.mbox", erased)
    expect_output("verify a", 0, [
      "a: ok, 1 message in 3 entries, 1 message not yet anchored; 1 disposed of, 1 not yet anchored",
    ])

    write_file("a/mail.mbox", erased.replace(">From", ">>From"))
    expect_output("verify a", 1, [altered(1)])
  })
}
