// What `list` shows, and which messages the arguments of `dispose` choose.
import io
import time
import server/scenarios { CommandResult, remove_file, run_command, write_file }
import ./helpers {
  deliver, entries_of, expect_output, files_of_a, replace_in, start_mailboxes, text_of, with_tool,
}
import ./samples {
  bare_placeholder, later_records, placeholder_of, price, terms, with_disposals, with_old_mail,
}

const price_line = "1 2019-06-01T09:00:00.000Z From ann@example.com Sat Jun  1 08:59:00 2019"
const address_line = "2 2019-12-31T23:59:59.999Z From bob@example.com Tue Dec 31 23:58:00 2019"
const terms_line = "3 2020-01-01T00:00:00.000Z From cy@example.com Tue Dec 31 23:59:00 2019"

test "list prints each archived message, and writes nothing" with scenarios {
  with_old_mail(() => {
    before = files_of_a()
    expect_output("list a", 0, [price_line, address_line, terms_line])
    expect_output("list b", 0, [])
    expect files_of_a() == before and not io.exists("a/journal.lock")
  })
}

test "list shows a disposal, whether or not its message is erased yet" with scenarios {
  with_disposals(() => {
    expect_output("list a", 0, [
      "1 2019-06-01T09:00:00.000Z disposed of at 2027-01-06T09:30:00.000Z: Retention ended",
      "2 2019-12-31T23:59:59.999Z disposed of at 2027-01-06T09:00:00.000Z: Erasure request 17",
      terms_line,
    ])
  })
}

test "a From line can't disguise the list" with scenarios {
  with_tool(() => {
    start_mailboxes(["a"])
    write_file("a/mail.mbox", concat([
      price,
      "From \u{1b}[2K\u{8}",
      [0xff],
      "\u{202e}é Thu Jan  7 09:00:00 2027\r\n\r\n",
    ]))
    expect run_command("append a").exit_code == 0
    expect_output("list a", 0, [
      "1 {entries_of("a")[1][2]} From ann@example.com Sat Jun  1 08:59:00 2019",
      "2 {entries_of("a")[2][2]} From \u{fffd}[2K\u{fffd}\u{fffd}\u{fffd}é Thu Jan  7 09:00:00 2027",
    ])
  })
}

table Damage             | exit_code: Int {
  unrecorded_placeholder | 1
  broken_journal         | 1
  no_mail_file           | 1
  no_journal             | 2
  from_line_begun        | 1
}

fn damage_a(damage: Damage) {
  match damage {
    :unrecorded_placeholder => replace_in("a/mail.mbox", terms, bare_placeholder(3))
    :broken_journal => replace_in("a/journal", "Retention", "Detention")
    :no_mail_file => remove_file("a/mail.mbox")
    :no_journal => remove_file("a/journal")
    :from_line_begun => replace_in("a/mail.mbox", terms, "{terms}From now on")
  }
}

test "a mailbox with a problem is reported as append would, and left alone" with scenarios {
  damage = each(Damage.all)
  command = each("list a", "dispose a 3 --reason Expired", "dispose a 3 --reason Expired --dry-run")
  with_disposals(() => {
    damage_a(damage)
    before = files_of_a()
    result = run_command(command)
    expect result.exit_code == damage.exit_code and files_of_a() == before
    expect result == run_command("append a")
  })
}

test "a dry run lists what would newly be disposed of, and writes nothing" with scenarios {
  with_old_mail(() => {
    before = files_of_a()
    command = "dispose a --reason 'Retention ended' --dry-run"
    expect_output("{command} --before 2020-01-01", 0, [price_line, address_line])
    expect_output("{command} --before 2019-06-01", 0, [])
    expect_output("{command} --before {time.date(Clock.now())}", 0, [
      price_line,
      address_line,
      terms_line,
    ])
    expect_output("{command} 3 1 3", 0, [price_line, terms_line])
    expect files_of_a() == before and not io.exists("a/journal.lock")
  })
}

test "dispose records each chosen message once, lowest first" with scenarios {
  with_old_mail(() => {
    expect run_command("dispose a 3 1 3 --reason 'Erasure  request 17'").exit_code == 0
    expect_output("dispose a 1 2 3 --reason Expired --dry-run", 0, [address_line])
    expect run_command("dispose a --before 2020-01-02 --reason Expired").exit_code == 0
    expect later_records()
      == ["dispose 1 Erasure  request 17", "dispose 3 Erasure  request 17", "dispose 2 Expired"]
  })
}

test "dispose refuses a wrong command line, and changes nothing" with scenarios {
  bad_reason = "has to be 1 to 200 characters"
  (arguments, complaint) = each(
    ("--reason Expired", "either numbers or --before"),
    ("1 --before 2020-01-01 --reason Expired", "either numbers or --before"),
    ("1 4 --reason Expired", "no archived message has the number 4"),
    ("1 0 --reason Expired", "NUMBERS"),
    ("--before {time.date(Clock.now() + 24h)} --reason Expired", "a day after today"),
    ("--before 2020-02-30 --reason Expired", "--before"),
    ("1", "--reason is needed"),
    ("1 --reason ' '", bad_reason),
    ("1 --reason {"x".repeat(201)}", bad_reason),
    ("1 --reason 'a\nb'", bad_reason),
  )

  with_old_mail(() => {
    before = files_of_a()
    result = run_command("dispose a {arguments}{each("", " --dry-run")}")
    expect result.exit_code == 2 and result.stdout == "" and result.stderr.contains(complaint)
    expect files_of_a() == before
  })
}

fn expect_asks_for_quotes(command: Str) {
  before = files_of_a()
  result = run_command(command)
  expect result.exit_code == 2 and result.stdout == "" and files_of_a() == before
  expect result.stderr.contains("put the reason in quotes, and the numbers before it")
}

test "a reason without its quotes doesn't erase another message" with scenarios {
  with_old_mail(() => {
    expect_asks_for_quotes("dispose a 1 --reason Request 3")
    expect_output("dispose --reason 'Request 3' a 1 3", 0, [
      "a: recorded 2 disposals and erased 2 messages",
    ])
  })
}

// Every order of these items.
fn orders(items: [Text]) -> List<List<Text>> {
  if items.is_empty() { return [[]] }
  var found = List<List<Text>>()
  for index, first in items {
    for rest in orders(items[..index] + items[index + 1..]) { found.push([first] + rest) }
  }

  found
}

test "in any order of arguments, a number chooses a message unless it follows the reason"
    with scenarios {
  reason = each("--reason Request", "--reason=Request", "--reason 2", "--reason=--reason")
  other = each("3", "--dry-run", "--reason 'Asked twice'")
  arguments = each(orders(["a", "1", reason, other]))
  folder_at = arguments.find("a") else panic("the folder is named")
  numbers = arguments.filter(argument => argument is "1" | "3").sorted()
  if arguments[..folder_at].any(argument => numbers.has(argument)) { return }

  command = "dispose {arguments.join(" ")}"
  with_old_mail(() => {
    for at in 1..arguments.size {
      if numbers.has(arguments[at]) and arguments[at - 1].starts_with("--reason") {
        return expect_asks_for_quotes(command)
      }
    }

    expect run_command(command).exit_code == 0
    expect entries_of("a")[5..].map(words => words[4])
      == if other == "--dry-run" { [] } else { numbers }
  })
}

test "a folder may follow the reason, whatever it's called, and so may --" with scenarios {
  (folder, arguments) = each(
    ("3", "--reason Request 3 1"),
    ("3", "--reason=Request 3 1"),
    ("a", "a --reason Request -- 1"),
    ("--reason=x", "--reason Request -- --reason=x 1"),
  )

  with_tool(() => {
    expect run_command("init ./{folder} a") == CommandResult {}
    deliver(folder, ["a"])
    expect run_command("append ./{folder}").exit_code == 0
    expect run_command("dispose {arguments}").exit_code == 0
    expect text_of("{folder}/mail.mbox") == placeholder_of(1, "Request")
  })
}
