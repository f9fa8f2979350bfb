// mail-journal: keeps mailboxes in hash chains that vouch for each other.
import cli
import io
import ./canonical

// Shows that archived mail hasn't been altered.
type Command =
  | canonical(message: cli.FileOrDash)  // print one message's canonical form

Command is cli.Cli

fn run(command: Command) -> u8 {
  match command {
    :canonical(message) => {
      io.write_stdout(canonical.form(io.reader_or_stdin(message.path()).read_all()))
      0
    }
  }
}

fn main() -> u8 {
  command = cli.read<Command>("mail-journal") catch e { return cli.report(e) }
  run(command) catch e { io.report(2, "mail-journal: {e}") }
}
