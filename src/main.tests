// These tests run the real main on a simulated machine.
import server/scenarios { CommandResult, run_command }

fn with_tool(scene: fn()) { scenarios.run(main, autostart: false, scene) }

test "canonical prints a message's canonical form" with scenarios {
  with_tool(() => {
    expect run_command("canonical -", input: "Subject: a\r\n b\r\n\r\nHi\r\n")
      == CommandResult { stdout: "header 14\nSubject: a b\n\n\nbody 3\nHi\n\n" }
    expect run_command("canonical x")
      == CommandResult { exit_code: 2, stderr: "mail-journal: \"x\": no such file or folder\n" }
  })
}
