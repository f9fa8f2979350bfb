// What the tests in this folder share. They run the real main on a simulated machine.
import codec
import io
import sha256
import server/scenarios { CommandResult, read_file, run_command, wait, write_file }
import ../main

pub fn with_tool(scene: fn()) { scenarios.run(main.main, autostart: false, scene) }

pub fn expect_output(command: Str, exit_code: Int, lines: [Str]) {
  expect run_command(command)
    == CommandResult { exit_code, stdout: lines.map(line => "{line}\n").join("") }
}

pub fn start_mailboxes(names: [Str]) {
  for name in names { expect run_command("init {name} {name}") == CommandResult {} }
}

pub fn text_of(path: Str) -> Text { read_file(path) else panic("{path} is missing") }

pub fn replace_in(path: Str, before: Str, after: Str) {
  expect text_of(path).contains(before)
  write_file(path, text_of(path).replace(before, after))
}

// The name and contents of each file in mailbox a's folder, but for the journal's empty lock file.
pub fn files_of_a() -> List<(Text, Text)> {
  io.list_names("a").filter(name => name != "journal.lock").map(name => (name, text_of("a/{name}")))
}

// An mbox file's text for a message about each of these subjects.
pub fn mail_about(subjects: [Str]) -> Text {
  subjects
    .map(subject => {
      "From ann@example.com Thu Jan  7 09:00:00 2027\nSubject: About {subject}\n\nSee {subject}.\n\n"
    })
    .join("")
}

pub fn deliver(mailbox: Str, subjects: [Str]) {
  write_file("{mailbox}/mail.mbox", text_of("{mailbox}/mail.mbox") + mail_about(subjects))
}

// Ways to deliver. The first two are as README.md says, and the last doesn't look at the file again
// once it has the lock.
pub type Courier = lock_file | flock | flock_once

pub fn deliver_by(courier: Courier, text: Str) {
  if courier is :lock_file {
    while (io.create_new(
      "a/mail.mbox.lock",
      replacing: none,
    ) catch io.Error { reason: :exists, .. } {
      none
    }) is none {
      wait(10ms)
    }
  }

  loop {
    file = io.open_to_write("a/mail.mbox")
    if courier is not :lock_file { file.lock(1m) }
    if courier is :flock and io.stat("a/mail.mbox")?.is_same_file(file.stat()) != true { continue }

    file.add(text[..20])
    wait(5ms)
    file.add(text[20..])
    if courier is not :flock_once { file.sync() }  // Stet won't sync a file that has been replaced.
    break
  }

  if courier is :lock_file { io.remove("a/mail.mbox.lock") }
}

// More than `dispose_second` makes.
pub const max_file_operations = 120

// The words of each line of a journal.
pub fn entries_of(mailbox: Str) -> List<List<Text>> {
  text_of("{mailbox}/journal").lines().map(line => line.split(' ').map(word => copy word))
}

// Saves a journal with every link and hash worked out again, as a forger would.
pub fn forge(mailbox: Str, entries: [List<Text>]) {
  var text = "", link = "0".repeat(64)
  for words in entries {
    rest = "{link} {words[2..].join(" ")}"
    link = codec.hex(sha256.sha256(rest))
    text.add("{link} {rest}\n")
  }

  write_file("{mailbox}/journal", text)
}

// Adds entries to a journal. Each is given from its time on.
pub fn add_entries(mailbox: Str, entries: [Str]) {
  earlier = if read_file("{mailbox}/journal") is none { [] } else { entries_of(mailbox) }
  forge(
    mailbox,
    earlier + entries.map(entry => "HASH LINK {entry}".split(' ').map(word => copy word)),
  )
}

// The lines that blame a message, in a chain that has only its start and messages above that one.
pub fn altered(number: Int, mailbox: Str = "a") -> Text {
  "{mailbox}: ALTERED at entry {number + 1}: message {number} isn't the one that was archived"
}

pub fn from_line_changed(number: Int, mailbox: Str = "a") -> Text {
  "{mailbox}: ALTERED at entry {number + 1}: the From line of message {number} has changed"
}

pub fn missing(number: Int, mailbox: Str = "a") -> Text {
  "{mailbox}: ALTERED at entry {number + 1}: message {number} is missing"
}

pub const damaged = "the entry is damaged, or doesn't match its own hash"
pub const same_name = "NOT CHECKED: another of the folders holds a mailbox of the same name"
