// Where a journal's break is reported, and which of the messages above it are blamed.
import server/scenarios { run_command, write_file }
import ./helpers {
  add_entries, altered, damaged, deliver, entries_of, expect_output, files_of_a, mail_about,
  replace_in, start_mailboxes, with_tool,
}
import ./samples {
  b_has_anchored, bare_placeholder, legal_exposed, payment, placeholder_of, price,
  with_anchored_pair, with_disposals,
}

test "a damaged entry is reported where it is" with scenarios {
  index = each(1..5)
  with_anchored_pair(() => {
    replace_in("sales/journal", entries_of("sales")[index].join(" "), "")
    expect_output("verify sales legal", 1, [
      "sales: BROKEN at entry {index + 1}: {damaged}",
      legal_exposed,
    ])
  })
}

test "a disposal of no earlier message, or a second of one, breaks the chain" with scenarios {
  (disposal, why) = each(
    ("4 Expired", "it disposes of a message that isn't earlier in the chain"),
    ("2 Expired", "it disposes of a message that's disposed of already"),
    ("0 Expired", damaged),
    ("3", damaged),
    ("3 \u{1b}[2K", damaged),
  )

  with_disposals(() => {
    add_entries("a", ["2027-01-06T10:00:00.000Z dispose {disposal}"])
    expect_output("verify a b", 1, ["a: BROKEN at entry 8: {why}", b_has_anchored])
  })
}

test "a break in the journal doesn't blame a message that's disposed of below it" with scenarios {
  broken = "a: BROKEN at entry 4: {damaged}"
  (second, expected) = each(
    (payment(2), copy broken),
    (payment(9), "{altered(2)}\n{broken}"),
    (placeholder_of(2, "Old"), "{altered(2)}\n{broken}"),
  )

  with_tool(() => {
    start_mailboxes(["a"])
    write_file("a/mail.mbox", payment(1) + payment(2) + payment(3))
    expect run_command("append a").exit_code == 0
    expect run_command("dispose a 1 --reason Old").exit_code == 0
    line = entries_of("a")[3].join(" ")
    replace_in("a/journal", line, line.replace("message", "massage"))
    replace_in("a/mail.mbox", payment(2), second)

    before = files_of_a()
    expect_output(each("verify a", "append a", "list a", "dispose a 2 --reason Old"), 1, [expected])
    expect files_of_a() == before
  })
}

// What's done to one line of a journal.
type Wound = garbled | removed | emptied | too_long

// What's in a message's place.
type Standing = original | altered | own_reason | no_reason | other_reason

test "wherever a journal breaks, just the first message that's really altered is blamed"
    with scenarios {
  standings: [Standing; 3] = [each(Standing.all), each(Standing.all), each(:own_reason, :altered)]
  is_disposed = [true, each(true, false), true]
  wound = each(Wound.all)
  with_tool(() => {
    // Messages and disposals take turns, so that either may be on each side of the break.
    start_mailboxes(["a"])
    var message_lines = List<Size>(), disposal_lines = Map<Size, Size>(), mail = ""
    for index in 0..=3 {
      if index < 3 {
        message_lines.push(entries_of("a").size)
        deliver("a", ["item {index}"])
        expect run_command("append a").exit_code == 0
        mail.add(match standings[index] {
          :original => mail_about(["item {index}"])
          :altered => mail_about(["forgery"])
          :own_reason => placeholder_of(index + 1, "Reason {index}")
          :no_reason => bare_placeholder(index + 1)
          :other_reason => placeholder_of(index + 1, "Reason {(index + 1) % 3}")
        })
      }

      if index > 0 and is_disposed[index - 1] {
        disposal_lines[index - 1] = entries_of("a").size
        add_entries("a", ["2027-01-06T09:00:00.000Z dispose {index} Reason {index - 1}"])
      }
    }

    add_entries("a", ["2027-01-06T09:00:00.000Z anchor a 1 {entries_of("a")[0][0]}"])
    write_file("a/mail.mbox", mail)
    lines = entries_of("a").map(words => words.join(" ") + "\n")
    for at in 1..lines.size - 1 {
      wounded = match wound {
        :garbled => lines[at].replace("T", "t")
        :removed => ""
        :emptied => "\n"
        :too_long => "x".repeat(200_000) + lines[at]
      }

      write_file("a/journal", lines[..at].join("") + wounded + lines[at + 1..].join(""))

      var expected = ""
      for index, standing in standings {
        is_accounted_for = standing is :own_reason | :no_reason
          and disposal_lines.get(index) is some(line)
          and line != at
        if message_lines[index] < at and standing is not :original and not is_accounted_for {
          expected = "a: ALTERED at entry {message_lines[index] + 1}: "
            + "message {index + 1} isn't the one that was archived\n"
          break
        }
      }

      why = if wound is :removed {
        "its link isn't the hash of the entry before it"
      } else {
        damaged
      }

      expect_output("verify a", 1, ["{expected}a: BROKEN at entry {at + 1}: {why}"])
    }
  })
}

test "a disposal below a break can't change or hide another's reason" with scenarios {
  (reason, expected) = each(("Erasure request 17", ""), ("Forged", "{altered(2)}\n"))

  with_disposals(() => {
    add_entries("a", [
      "2027-01-06T10:00:00.000Z dispose 2 Forged",
      "2027-01-06T10:00:00.000Z dispose 3 Forged",
      "2027-01-06T10:00:00.000Z dispose 3 Expired",
      "2027-01-06T10:00:00.000Z dispose 3 Forged again",
    ])
    write_file("a/mail.mbox", price + placeholder_of(2, reason) + placeholder_of(3, "Expired"))
    expect_output("list a", 1, [
      "{expected}a: BROKEN at entry 8: it disposes of a message that's disposed of already",
    ])
  })
}
