// Anchors, and the forgeries of a journal that they show.
import codec
import io
import sha256
import server/scenarios { CommandResult, run_command, write_file }
import ./helpers {
  deliver, entries_of, expect_output, forge, mail_about, same_name, start_mailboxes, text_of,
  with_tool,
}
import ./samples { legal_exposed, legal_ok, with_anchored_pair }

test "append writes each chain's head into the others" with scenarios {
  with_tool(() => {
    start_mailboxes(["sales", "legal", "board"])
    deliver("sales", ["a", "b"])
    expect_output("append sales legal board", 0, [
      "sales: added 2 messages and 2 anchors",
      "legal: added 0 messages and 2 anchors",
      "board: added 0 messages and 2 anchors",
    ])

    board = entries_of("board")
    expect board[1][3..].join(" ") == "anchor sales 3 {entries_of("sales")[2][0]}"
    expect board[2][3..].join(" ") == "anchor legal 1 {entries_of("legal")[0][0]}"

    expect_output("append sales legal", 0, [
      "sales: added 0 messages and 0 anchors",
      "legal: added 0 messages and 0 anchors",
    ])
  })
}

type Office = sales | legal | board

type Step =
  | deliver(to: Office)
  | append_all
  | append_pair(Office, Office)
  | append_with_peer(Office, peer: Office)

type Steps = List<Step> where it.size <= 12

// Checks the journals' text against the spec's rules, with none of the program's code.
fn expect_valid_growth(before: [List<List<Text>>], after: [List<List<Text>>]) {
  for index, entries in after {
    expect entries[..before[index].size] == before[index]
    for at in before[index].size..entries.size {
      words = entries[at]
      expect words[0] == codec.hex(sha256.sha256(words[1..].join(" ")))
      expect words[1] == entries[at - 1][0]
      [_, _, _, "anchor", name, number, hash] = words else continue

      // An anchor is of another chain's head, as it was once that round's mail had been added.
      target = Int(Office.from_name(name) else panic("an unknown mailbox"))
      size =
        before[target].size + after[target][before[target].size..].count(new => new[3] == "message")
      expect target != index and number == "{size}" and hash == after[target][size - 1][0]
    }
  }
}

test "any order of deliveries and rounds keeps the rules" (steps: Steps) with scenarios {
  with_tool(() => {
    start_mailboxes(["sales", "legal", "board"])
    var delivered = [0, 0, 0]
    for step in steps + [Step.append_all] {
      operands = match step {
        :deliver(office) => {
          deliver(office.name, ["news"])
          delivered[Int(office)] += 1
          continue
        }
        :append_pair(one, other) | :append_with_peer(one, other) if one == other => "{one.name}"
        :append_pair(one, other) => "{one.name} {other.name}"
        :append_with_peer(one, other) => "{one.name} --peer {other.name}"
        :append_all => "sales legal board"
      }

      before = Office.all.map(office => entries_of(office.name))
      expect run_command("append {operands}").exit_code == 0
      expect_valid_growth(before, Office.all.map(office => entries_of(office.name)))
    }

    lines = Office.all.map(office => {
      messages = delivered[Int(office)].with_noun("message", "messages")
      "{office.name}: ok, {messages} in {entries_of(office.name).size} entries"
    })

    expect_output("verify sales legal board", 0, lines.map(line => line[..]))
  })
}

test "machines that each write only their own journal catch a rewrite" with scenarios {
  with_tool(() => {
    start_mailboxes(["sales", "legal"])
    deliver("sales", ["a"])
    deliver("legal", ["b"])
    untouched = text_of("legal/journal")
    expect_output("append sales --peer legal", 0, ["sales: added 1 message and 1 anchor"])
    expect text_of("legal/journal") == untouched
    expect_output("append legal --peer sales", 0, ["legal: added 1 message and 1 anchor"])
    expect_output("append sales --peer legal", 0, ["sales: added 0 messages and 1 anchor"])
    expect_output("append legal --peer sales", 0, ["legal: added 0 messages and 0 anchors"])
    expect run_command("verify sales legal").exit_code == 0

    forge("sales", entries_of("sales")[..1])
    deliver("legal", ["c"])
    expect_output("append legal --peer sales --peer down", 1, [
      "legal: added 1 message and 0 anchors",
      "sales: CUT SHORT at entry 2: entry 3 of legal anchored its entry 3",
      "down: NOT CHECKED: down/journal: no such file or folder",
    ])
  })
}

test "peers may be copies of just the journal, from different times" with scenarios {
  with_anchored_pair(() => {
    write_file("copy/journal", text_of("legal/journal"))
    deliver("legal", ["d"])
    expect run_command("append sales legal").exit_code == 0
    start_mailboxes(["board"])
    expect_output("append board --peer sales --peer copy", 0, [
      "board: added 0 messages and 2 anchors",
    ])
    expect run_command("verify board sales legal").exit_code == 0
  })
}

test "an untouched archive verifies, but only as a whole" with scenarios {
  with_anchored_pair(() => {
    forge("sales", entries_of("sales"))
    expect_output("verify sales legal", 0, ["sales: ok, 2 messages in 5 entries", legal_ok])
    expect_output("verify legal", 2, [
      "legal: NOT CHECKED at entry 2: none of the folders has the chain of sales",
    ])

    io.rename("legal", "copy")
    expect_output("verify copy", 2, [
      "legal (copy): NOT CHECKED at entry 2: none of the folders has the chain of sales",
    ])
  })
}

test "an anchored entry can't be changed, even with new hashes" with scenarios {
  index = each(0..4)
  with_anchored_pair(() => {
    var entries = entries_of("sales")
    entries[index][2] = "2001-01-01T00:00:00.000Z"
    forge("sales", entries)
    fork = if index < 2 {
      "between entries 1 and 2: entry 2 of legal anchored its entry 2"
    } else {
      "between entries 3 and 4: entry 4 of legal anchored its entry 4"
    }

    expect run_command("verify sales legal").stdout.lines()[0]
      == "sales: FORKED {fork} with another hash"
    expect run_command("verify legal sales").exit_code == 1
  })
}

test "a mailbox can't be rolled back, or given another history" with scenarios {
  with_anchored_pair(() => {
    forge("sales", entries_of("sales")[..3])
    write_file("sales/mail.mbox", mail_about(["a"]))
    expect_output("verify sales legal", 1, [
      "sales: CUT SHORT at entry 4: entry 4 of legal anchored its entry 4",
      legal_exposed,
    ])

    deliver("sales", ["forgery"])
    expect_output("append sales", 0, ["sales: added 1 message and 0 anchors"])
    fork = "sales: FORKED between entries 3 and 4: entry 4 of legal anchored its entry 4 with another hash"
    expect_output("verify sales legal", 1, [fork, legal_exposed])

    // Legal doesn't go on to vouch for the forgery.
    expect_output("append sales legal", 1, [fork, "legal: added 0 messages and 0 anchors"])
  })
}

test "renaming an anchored mailbox doesn't get it past its anchors" with scenarios {
  with_anchored_pair(() => {
    var entries = entries_of("sales")
    entries[0][4] = "other"
    forge("sales", entries)
    renamed = "other (sales): ok, 2 messages in 5 entries, 2 messages not yet anchored"
    expect_output("verify sales legal", 2, [
      renamed,
      "legal: NOT CHECKED at entry 2: none of the folders has the chain of sales",
    ])

    // Nor does a new mailbox that takes its name.
    expect run_command("init new sales") == CommandResult {}
    expect_output("verify sales legal new", 1, [
      renamed,
      legal_ok,
      "sales (new): CUT SHORT at entry 2: entry 2 of legal anchored its entry 2",
    ])
  })
}

test "a forger who takes another mailbox's name doesn't stop the report" with scenarios {
  with_anchored_pair(() => {
    var entries = entries_of("sales")
    entries[1][2] = "2001-01-01T00:00:00.000Z"
    forge("sales", entries)
    start_mailboxes(["board"])
    write_file("board/journal", text_of("legal/journal"))
    expect_output("verify sales legal board", 1, [
      "sales: FORKED between entries 1 and 2: entry 2 of legal anchored its entry 2 with another hash",
      "legal: {same_name}",
      "legal (board): {same_name}",
      "legal (board): ALTERED at entry 3: message 1 is missing",
    ])
  })
}
