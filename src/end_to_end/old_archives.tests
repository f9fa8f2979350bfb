// Mail that older builds archived still verifies, and is still protected. README.md
// numbers their generations.
import codec
import sha256
import server/scenarios { run_command, write_file }
import ./helpers {
  add_entries, altered, deliver, entries_of, expect_output, forge, from_line_changed, mail_about,
  replace_in, start_mailboxes, text_of, with_tool,
}
import ./samples {
  archive_message, attachments, cr_payment, deep_note, mail_with_waiver, most_padded, nest,
  one_is_ok, payment, placeholder_of, shallow_message,
}

// Mailbox a has a message in each form that one has been archived in, from the oldest to today's.
fn with_every_form(scene: fn()) {
  from_line = "From ann@example.com Wed Jan  6 08:00:00 2027"
  too_deep = most_padded("b") + attachments(101) + deep_note
  archived = [
    (
      "Content-Type: multipart/mixed; boundary=\"x\n\ty\"\n\n--x y\n\nPay 100.\n--x y--\n",
      "010065656792ee106693671a5845a3537c8abacbfb4ce02d35796196c8c68fec",
      "",
    ),
    (
      "Content-Type: multipart/mixed; boundary=p\n\n--p\n" + attachments(100) + deep_note,
      "10f05393f1fae4cb286081d5df644b307d60907e51c02852254a61525cd2d799",
      "",
    ),
    (too_deep, "211da6bed7947b482000be41b702c643fc1cc60f31092ac0666e5d63c0f9eb6f", "\nFrom\n"),
    (too_deep, "015967a2996952dc0cb1d382d831fff6b264a30c26d5bbd9046cb17b42ceb437", "\n\nFrom\n"),
  ]

  with_tool(() => {
    add_entries("a", ["2027-01-06T09:00:00.000Z start a"])
    var text = ""
    for (message, digest, quoting) in archived {
      text.add("{from_line}\n{message}\n")
      from_line_digest = codec.hex(sha256.sha256(from_line + quoting))
      add_entries("a", ["2027-01-06T09:00:00.000Z message {digest} {from_line_digest}"])
    }

    expect entries_of("a")[4][0]
      == "6407d70cb4e7f334869f5487b3aa593adae6c6957595dc5a72c2bc930ba24250"
    write_file("a/mail.mbox", text)
    scene()
  })
}

test "one mailbox may have an entry in each form, and each can be disposed of" with scenarios {
  with_every_form(() => {
    expect_output("verify a", 0, ["a: ok, 4 messages in 5 entries, 4 messages not yet anchored"])
    expect_output("dispose a 1 2 3 4 --reason 'Retention ended'", 0, [
      "a: recorded 4 disposals and erased 4 messages",
    ])
    expect text_of("a/mail.mbox")
      == [1, 2, 3, 4].map(number => placeholder_of(number, "Retention ended")).join("")
  })
}

test "a changed From line is named as such, whichever form the entry has" with scenarios {
  number = each(1..=4)
  with_every_form(() => {
    var pieces = text_of("a/mail.mbox").split_text("From ann").map(piece => copy piece)
    pieces[number] = "e{pieces[number]}"
    write_file("a/mail.mbox", pieces.join("From ann"))
    expect_output("verify a", 1, [from_line_changed(number)])
  })
}

test "mail that was archived in its raw_parse form still verifies, and is protected"
    with scenarios {
  // Each digest is from a journal that generation 1 wrote.
  (message, digest) = each(
    (
      "Content-Type: multipart/mixed; boundary=\"x\n\ty\"\n\n--x y\n\nPay 100.\n--x y--\n",
      "010065656792ee106693671a5845a3537c8abacbfb4ce02d35796196c8c68fec",
    ),
    (
      ">>From a@b Thu Jan  7 09:00:00 2027\nSubject: a\n b\n\nPay 200.\n",
      "76acbd4d7fb39b2b04bda2c288484f693766db24ec345c0b6dec25b7e37a0140",
    ),
  )

  with_tool(() => {
    start_mailboxes(["sales"])
    write_file("sales/mail.mbox", "{mail_about(["a"])}From ann@example.com\n{message}\n")
    expect_output("append sales", 0, ["sales: added 2 messages and 0 anchors"])
    var entries = entries_of("sales")
    entries[2][4] = digest
    entries[2][5] = codec.hex(sha256.sha256("From ann@example.com"))
    forge("sales", entries)

    deliver("sales", ["b"])
    expect_output("append sales", 0, ["sales: added 1 message and 0 anchors"])
    replace_in("sales/mail.mbox", "Pay ", "Pay 1")
    expect_output("verify sales", 1, [altered(2, "sales")])
  })
}

test "mail that was archived before quoting was covered verifies as it did" with scenarios {
  with_tool(() => {
    start_mailboxes(["a"])
    write_file("a/mail.mbox", mail_with_waiver(each("", ">")))
    expect run_command("append a").exit_code == 0

    // These are from a journal that generation 2 wrote.
    var entries = entries_of("a")
    expect entries[1][4] == "95a0b34a6ea6ada976fd84a30bd60c2a3024b2e037998a02ed03e02f3a51139f"
    entries[1][5] = "e4926a6a55443039a9d736e56641e6031e2ffd0b42a02094d8d58b994d3f537a"
    forge("a", entries)

    write_file("a/mail.mbox", mail_with_waiver(each("", ">")))
    expect_output("verify a", 0, ["a: ok, 1 message in 2 entries, 1 message not yet anchored"])

    (before, after) = each(("From now", ">>From now"), ("From ann", "From eve"), ("100", "900"))
    replace_in("a/mail.mbox", before, after)
    expect_output("verify a", 1, [altered(1)])
  })
}

test "a deeper message that was archived under two limits verifies as it did" with scenarios {
  (before, after, exit_code, expected) = each(
    ("Deep\n inside", "Deep inside", 0, one_is_ok),
    ("Pay 100", "Pay 900", 1, altered(1)),
    ("From ann", "From eve", 1, from_line_changed(1)),
  )

  with_tool(() => {
    archive_message(
      nest(60, deep_note),
      "0b439c05f24c0626ecbcddaec6eb690f508f713104873299e37825f96e7b934c",
    )

    replace_in("a/mail.mbox", before, after)
    expect_output("verify a", exit_code, [expected])
  })
}

// With two spaces the boundary is too long, so there's just a body. With one there's a 101st level,
// which the current form keeps as that same body.
test "the limit on nesting doesn't hide a change to mail that was archived before it"
    with scenarios {
  start = "b".repeat(996)
  inner = "Content-Type: multipart/mixed; boundary=\"{start}  c\"\n\n--{start} c\n\nPay 100.\n"
  with_tool(() => {
    archive_message(
      nest(50, inner),
      "d9e6d9f23d7d8c03e228ba4faea0dba9e85767ddfa605f4202ea33934dcc9beb",
    )
    replace_in("a/mail.mbox", "  c", " c")
    expect_output("verify a", 1, [altered(1)])
  })
}

test "a long header above many parts keeps its digests" with scenarios {
  message = most_padded("b")
    + "X-Pad: aaaaaaaaaaaa\n".repeat(2)
    + "Content-Type: multipart/mixed; boundary=c\n\n"
    + "--b \n\n".repeat(2)
    + "--b \nContent-Type: message/rfc822\n\nSubject: x\n\nHi\n--b --\n"

  with_tool(
    () => archive_message(
      message,
      "faba9dbb6e21f263881b6e3a8b2de607d3ca08be674d05fb40933d8c669e70be",
    )
  )
}

test "mail whose levels were miscounted when it was archived verifies, and is protected"
    with scenarios {
  (message, digest, quoting) = each(
    (
      shallow_message(),
      "c8c34457285be7caf973dd216c543da7107a3e7f72d733d2957b95697da87373",
      "\nFrom\n",
    ),
    (
      most_padded("b") + attachments(100) + deep_note,
      "4e1b66d192abacc6683dd0571d7a5acddecd9b9dcab10de3d7ba80b86c5d78e3",
      "",
    ),
    (
      most_padded("b") + attachments(101) + deep_note,
      "211da6bed7947b482000be41b702c643fc1cc60f31092ac0666e5d63c0f9eb6f",
      "\nFrom\n",
    ),
  )

  with_tool(() => {
    archive_message(message, digest, quoting)
    replace_in("a/mail.mbox", "Pay 100", "Pay 900")
    expect_output("verify a", 1, [altered(1)])
  })
}

// With one space there's a 101st level, which the current form keeps as a body, but which was
// taken for the 100th.
test "counting levels rightly doesn't hide a change to mail that was miscounted" with scenarios {
  start = "b".repeat(996)
  inner = "Content-Type: multipart/mixed; boundary=\"{start}  c\"\n\n--{start} c\n\n>From here\n"
  with_tool(() => {
    archive_message(
      most_padded("b") + attachments(99) + inner,
      "b6398f1a030df64b75432a22d7d642e8d103a6a46854b6742f3a7de3a4dd74ee",
      "\nFrom\n>From\n",
    )
    replace_in("a/mail.mbox", "  c", " c")
    expect_output("verify a", 1, [altered(1)])
  })
}

// Mailbox a has one entry for these messages, as generations 1 to 5 wrote it.
fn archive_as_one(messages: Str, covers_quoting: Bool) {
  (from_line, rest) = messages.cut('\n')
  form = run_command("canonical -", input: rest else "").stdout
  quoting = if covers_quoting { "\n" + "From\n".repeat(messages.count("From ")) } else { "" }
  digests = [form, from_line + quoting].map(text => codec.hex(sha256.sha256(text))).join(" ")
  add_entries("a", [
    "2027-01-06T09:00:00.000Z start a",
    "2027-01-06T09:00:00.000Z message {digests}",
  ])
}

test "messages that were archived as one, at a From line with a CR, stay one" with scenarios {
  with_tool(() => {
    archive_as_one(payment(1) + cr_payment(2), covers_quoting: true)
    expect entries_of("a")[1][0]
      == "2f394344cc2505f318eb74749c7f6b9c5f915d358911dc4b817a19b472869fd3"
    write_file("a/mail.mbox", payment(1) + cr_payment(2) + cr_payment(3))
    expect_output("verify a", 0, ["{one_is_ok}, 1 more not yet in the journal"])
  })
}

test "however many were archived as one, they're protected and erased as one" with scenarios {
  joined = payment(1) + cr_payment(2).repeat(each(1..=3))
  later_count = each(0..=3)
  later = cr_payment(2).repeat(later_count) + payment(3)
  with_tool(() => {
    archive_as_one(joined, covers_quoting: each(true, false))
    for changed in [
      joined.replace("Pay 1", "Pay 9"),
      joined.trim_suffix("2.\n\n") + "9.\n\n",
      joined.trim_suffix(cr_payment(2)) + payment(2),
      joined.replace("c\rd", "c_d"),
      joined.replace("From ann", "From eve"),
    ] {
      write_file("a/mail.mbox", changed + later)
      expect_output("verify a", 1, [altered(1)])
    }

    write_file("a/mail.mbox", (joined + later).replace("\n", each("\n", "\r\n")))
    added = (later_count + 1).with_noun("message", "messages")
    expect_output("append a", 0, ["a: added {added} and 0 anchors"])

    write_file("a/mail.mbox", joined + later)
    expect run_command("dispose a 1 --reason Old").exit_code == 0
    expect text_of("a/mail.mbox") == placeholder_of(1, "Old") + later
    expect run_command("verify a").exit_code == 0
  })
}
