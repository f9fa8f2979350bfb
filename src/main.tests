// These tests run the real main on a simulated machine.
import server/scenarios { CommandResult, read_file, run_command, write_file }

fn with_tool(scene: fn()) { scenarios.run(main, autostart: false, scene) }

test "canonical prints a message's canonical form" with scenarios {
  with_tool(() => {
    expect run_command("canonical -", input: "Subject: a\r\n b\r\n\r\nHi\r\n")
      == CommandResult { stdout: "header 14\nSubject: a b\n\n\nbody 3\nHi\n\n" }
    expect run_command("canonical x")
      == CommandResult { exit_code: 2, stderr: "mail-journal: \"x\": no such file or folder\n" }
  })
}

test "init starts a chain once, and keeps any mail that's there" with scenarios {
  with_tool(() => {
    expect run_command("init new/legal legal") == CommandResult {}
    expect read_file("new/legal/mail.mbox") == ""

    write_file("sales/mail.mbox", "From ann@example.com\n")
    expect run_command("init sales sales") == CommandResult {}
    expect read_file("sales/mail.mbox") == "From ann@example.com\n"

    first = read_file("sales/journal")
    expect first?.ends_with(" start sales\n") == true
    expect run_command("init sales other") == CommandResult {
      exit_code: 2,
      stderr: "mail-journal: \"sales/journal\": it already exists\n",
    }

    expect read_file("sales/journal") == first

    expect run_command("init other 'two words'").stderr.contains("has to be one word")
  })
}
