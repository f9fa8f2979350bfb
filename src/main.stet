// mail-journal: keeps mailboxes in hash chains that vouch for each other.
import cli
import io
import time
import ./append
import ./canonical
import ./chain { Chain }
import ./dispose
import ./entry { Name, Number, Reason }
import ./journal
import ./listing
import ./mail_file
import ./report
import ./save_rules
import ./verify

// Whatever command saves a journal, it keeps every entry that it read there, and each anchor that
// it adds is of an entry that's in a journal already.
claim before journal.save(folder, chain) inside append.round, dispose.run {
  save_rules.may_save(folder, chain)
}

// Only `dispose`, which has claims of its own, has another way to change a file that exists.
claim never uses files except [
  dispose.run,
  files.read,
  journal.save,
  io.save_new,
  io.make_folders,
  io.lock,
  io.File.lock,
  io.File.unlock,
  io.File.sync,
  io.Folder.sync,
]

// Whoever holds one mailbox's lock can't hold up the others for long.
claim before io.lock(_, wait, _) { wait <= 1m }
claim before io.File.lock(_, wait, _) { wait <= 1m }

// Shows that archived mail hasn't been altered.
type Command =
  | init(folder: cli.File, name: Name)  // start a mailbox's chain
  | append(folders: Folders, Append)  // add new mail to the chains, and cross-anchor them
  | verify(folders: Folders)  // check every chain, its mail and its anchors
  | dispose(folder: cli.File, numbers: List<Number>, Dispose)  // erase messages, on the record
  | list(folder: cli.File)  // print a line for each archived message
  | canonical(message: cli.FileOrDash)  // print one message's canonical form

type Folders = List<cli.File> where it.size > 0

type Interval = Duration where it > 0s, "has to be more than 0s"

data Append {
  interval: Interval?,    // keep running, and do it this often, such as 10m
  peers: List<cli.File>,  // another machine's mailbox, which is anchored but not written to
}

data Dispose {
  before: time.Date?,  // in place of numbers, choose all that were archived before this day, in UTC
  reason: Reason,      // why, for the journal
  dry_run: Bool,       // only list the messages that would be disposed of
}

Command is cli.Cli
Append is cli.Cli { interval as "--every TIME", peers as "--peer FOLDER" }
Dispose is cli.Cli { before as "--before DAY", reason as "--reason TEXT" }

fn init(folder: Path, name: Name) {
  io.make_folders(folder)
  mail_file.create(folder)
  journal.create(folder, Chain.new(name, Clock.now()))
}

fn distinct_paths(folders: [cli.File]) -> List<Path> {
  paths = folders.map(folder => folder.path())
  for index, path in paths {
    // A folder that can't be looked at is reported when it's read.
    if paths[..index].any(earlier => io.is_same_file(earlier, path) catch io.Error(_) { false }) {
      fail cli.invalid("mail-journal", "{path.display()} is named twice")
    }
  }

  paths
}

fn run_append(folders: Folders, options: Append) -> u8 {
  paths = distinct_paths(folders + options.peers)
  own = paths[..folders.size]
  peers = paths[folders.size..]
  interval = options.interval else return append.round(own, peers)
  append.repeat(own, peers, interval)
  0
}

// Whether a message's number comes straight after a reason, where it could be that reason's last
// word. `arguments` are those after `dispose`, in a command line that cli has accepted.
fn has_number_after_reason(arguments: [Text]) -> Bool {
  var at = 0, has_folder = false, is_after_reason = false
  while arguments.get(at) is some(argument) and argument != "--" {
    if not argument.starts_with("-") {
      if has_folder and is_after_reason { return true }
      has_folder = true
    }

    is_after_reason = argument.cut('=').0 == "--reason"
    at += if takes_next_argument(argument) { 2 } else { 1 }
  }

  false
}

// Whether this is one of dispose's options, and its value comes next. It asks cli, so that an
// option that's added to `Dispose` needs nothing here.
fn takes_next_argument(argument: Str) -> Bool {
  if not argument.starts_with("-") { return false }
  _ = cli.parse<Dispose>("mail-journal", [argument]) catch e { return e.reason is :missing_value }
  false
}

fn run_dispose(folder: Path, numbers: [Number], options: Dispose) -> u8 {
  if has_number_after_reason(Env.args()[1..].map(argument => "{argument}")) {
    fail cli.invalid(
      "mail-journal",
      "a number can't come straight after the reason: put the reason in quotes, and the numbers before it",
    )
  }

  if numbers.is_empty() == (options.before is none) {
    fail cli.invalid("mail-journal", "dispose needs either numbers or --before, and not both")
  }

  if options.before is some(day) and day.start_of_day() > Clock.now() {
    fail cli.invalid("mail-journal", "--before can't be a day after today")
  }

  choice: dispose.Choice = if options.before is some(day) {
    :before(day)
  } else {
    :numbers(Set.of(numbers))
  }

  if options.dry_run {
    dispose.dry_run(folder, choice)
  } else {
    dispose.run(folder, choice, options.reason)
  }
}

fn run(command: Command) -> u8 {
  match command {
    :init(folder, name) => {
      init(folder.path(), name)
      0
    }
    :append(folders, options) => run_append(folders, options)
    :verify(folders) => verify.run(distinct_paths(folders))
    :dispose(folder, numbers, options) => run_dispose(folder.path(), numbers, options)
    :list(folder) => listing.run(folder.path())
    :canonical(message) => {
      io.write_stdout(canonical.form(io.reader_or_stdin(message.path()).read_all()))
      0
    }
  }
}

fn main() -> u8 {
  // The verify command checks every folder that's named, and exits with the code of that check.
  claim after cli.read<Command>(_) returned command {
    if command is :verify(folders) {
      (result != 0 and distinct_paths failed _) or any verify.run(paths) returned code {
        code == result and identical(paths, folders.map(folder => folder.path()))
      }
    }
  }

  command = cli.read<Command>("mail-journal") catch e { return cli.report(e) }
  run(command) catch e { io.report(report.exit_trouble, "mail-journal: {e}") }
}
