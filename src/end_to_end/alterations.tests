// Which changes to archived mail are reported, and which don't count.
import codec
import sha256
import server/scenarios { run_command, write_file }
import ./helpers {
  altered, deliver, expect_output, from_line_changed, mail_about, missing, replace_in,
  start_mailboxes, text_of, with_tool,
}
import ./samples {
  archive_message, b_is_ok, deep_note, mail_with_waiver, nest, one_is_ok, shallow_message,
}

test "altered mail is reported, and append goes on without that mailbox" with scenarios {
  (before, after, expected) = each(
    ("See b.", "See B.", altered(2, "sales")),
    ("About a\n", "About a\nStatus: RO\n", altered(1, "sales")),
    ("09:00:00", "08:00:00", from_line_changed(1, "sales")),
    (mail_about(["a"]), "", altered(1, "sales")),
    (mail_about(["b", "c"]), "", missing(2, "sales")),
  )

  with_tool(() => {
    start_mailboxes(["sales", "legal"])
    deliver("sales", ["a", "b"])
    expect_output("append sales", 0, ["sales: added 2 messages and 0 anchors"])
    saved = text_of("sales/journal")
    deliver("sales", ["c"])
    deliver("legal", ["d"])

    replace_in("sales/mail.mbox", before, after)
    expect_output("verify sales", 1, [expected])
    expect_output("append gone sales legal", 1, [
      expected,
      "legal: added 1 message and 0 anchors",
      "gone: NOT CHECKED: gone/journal: no such file or folder",
    ])

    expect text_of("sales/journal") == saved
  })
}

test "verify reports the altered mail of each mailbox" with scenarios {
  with_tool(() => {
    start_mailboxes(["a", "b"])
    deliver("a", ["a", "b", "c"])
    deliver("b", ["a", "b"])
    expect run_command("append a b").exit_code == 0
    replace_in("a/mail.mbox", mail_about(["b"]), mail_about(["b"]).replace("From ann", "From eve"))
    write_file("b/mail.mbox", mail_about(["a"]))
    expect_output("verify a b", 1, [from_line_changed(2), missing(2, "b")])
  })
}

test "other text at the end of archived mail is an alteration" with scenarios {
  (text, is_locked) = each(("Void.", true), ("From now on, void.\n", true), ("From now on", false))
  with_tool(() => {
    start_mailboxes(["sales"])
    deliver("sales", ["a"])
    expect run_command("append sales").exit_code == 0
    if is_locked { write_file("sales/mail.mbox.lock", "") }
    write_file("sales/mail.mbox", mail_about(["a"]) + text)
    expect_output("verify sales", 1, [altered(1, "sales")])
  })
}

test "white space before the first From line doesn't let that line be changed" with scenarios {
  indent = each(" ", "\t", "\r")
  archived_indent = each("", indent)
  text = mail_about(["a", "b"])
  with_tool(() => {
    start_mailboxes(["sales"])
    write_file("sales/mail.mbox", "{archived_indent}{text}")
    expect_output("append sales", 0, ["sales: added 2 messages and 0 anchors"])
    write_file("sales/mail.mbox", "{indent}From eve{text.trim_prefix("From ann")}")
    expect_output("verify sales", 1, [from_line_changed(1, "sales")])
  })
}

test "adding or removing a > before a line's From is an alteration" with scenarios {
  (before, after) = each((">", ""), (">", ">>"), ("", ">"))
  with_tool(() => {
    start_mailboxes(["a", "b"])
    write_file("a/mail.mbox", mail_with_waiver(before))
    expect_output("append a b", 0, [
      "a: added 1 message and 1 anchor",
      "b: added 0 messages and 1 anchor",
    ])

    replace_in("a/mail.mbox", "Our ", "Our\n\t")
    replace_in("a/mail.mbox", "\n", "\r\n")
    expect_output("verify a b", 0, ["a: ok, 1 message in 3 entries", b_is_ok])

    write_file("a/mail.mbox", mail_with_waiver(after))
    expect_output("verify a b", 1, [altered(1), b_is_ok])
    expect_output("append a b", 1, [altered(1), "b: added 0 messages and 0 anchors"])
  })
}

test "archived mail may be refolded, and its line endings changed" with scenarios {
  with_tool(() => {
    start_mailboxes(["sales"])
    deliver("sales", ["a", "b"])
    expect_output("append sales", 0, ["sales: added 2 messages and 0 anchors"])
    replace_in("sales/mail.mbox", "About ", "About\n\t")
    replace_in("sales/mail.mbox", "\n", "\r\n")
    expect_output("verify sales", 0, [
      "sales: ok, 2 messages in 3 entries, 2 messages not yet anchored",
    ])
  })
}

test "archived mail may be refolded at a boundary, or below a quoted From line" with scenarios {
  message = each(
    "Content-Type: multipart/mixed; boundary=\"x~y\"\n\n--x y\n\nPay 100.\n--x y--\n",
    ">From a@b Thu Jan  7 09:00:00 2027\nSubject: a~b\n\nPay 100.\n",
    ">>From a@b Thu Jan  7 09:00:00 2027\nSubject: a~b\n\nPay 100.\n",
  )

  (before, after) = each((" ", "\n\t"), ("\n\t", " "), ("\n\t", "\n\t"))
  with_tool(() => {
    start_mailboxes(["sales"])
    write_file("sales/mail.mbox", "From ann@example.com\n{message.replace("~", before)}")
    expect_output("append sales", 0, ["sales: added 1 message and 0 anchors"])
    write_file("sales/mail.mbox", "From ann@example.com\n{message.replace("~", after)}")
    expect_output("verify sales", 0, [
      "sales: ok, 1 message in 2 entries, 1 message not yet anchored",
    ])
  })
}

test "a message of 100 levels keeps its form" with scenarios {
  with_tool(() => {
    form = run_command("canonical -", input: nest(50, deep_note)).stdout
    expect form.contains("Subject: Deep inside\n")
    expect codec.hex(sha256.sha256(form))
      == "141605641dc35113cdf8ab2f105d1ed390e8cebd07174c432d2b247d1c6cc786"
  })
}

test "a deeper message is protected, and its inner headers are kept as they are" with scenarios {
  (before, after, exit_code, expected) = each(
    ("mixed; boundary=b50_", "mixed;\r\n\tboundary=b50_", 0, one_is_ok),
    ("Deep\n inside", "Deep inside", 1, altered(1)),
    ("Pay 100", "Pay 900", 1, altered(1)),
    ("From ann", "From eve", 1, from_line_changed(1)),
  )

  with_tool(() => {
    archive_message(nest(60, deep_note))
    replace_in("a/mail.mbox", before, after)
    expect_output("verify a", exit_code, [expected])
  })
}

test "a boundary that ends in a space doesn't move the limit on nesting" with scenarios {
  with_tool(() => {
    archive_message(shallow_message())
    replace_in("a/mail.mbox", "Deep\n inside", "Deep inside")
    expect_output("verify a", 0, [one_is_ok])
  })
}
