// The verify command.
import ./archive { Mailbox }
import ./chain { Chain }
import ./report

pub fn run(folders: [Path]) -> u8 {
  mailboxes = archive.inspect_whole(folders)
  for mailbox in mailboxes {
    if mailbox.sound_chain() is some(chain) { report.say(mailbox, summary(mailbox, chain)) }
    report.problems(mailbox)
  }

  report.exit_code(mailboxes)
}

fn summary(mailbox: Mailbox, chain: Chain) -> Text {
  messages = chain.message_count().with_noun("message", "messages")
  var text = "ok, {messages} in {chain.entries.size.with_noun("entry", "entries")}"
  exposed = chain.entries[mailbox.anchored_entries..].count(entry => entry.record is :message(_))
  if exposed > 0 {
    text.add(", {exposed.with_noun("message", "messages")} not yet anchored")
  }

  waiting = mailbox.new_mail.size + if mailbox.has_unfinished_mail { 1 } else { 0 }
  if waiting > 0 {
    text.add(", {waiting.with_commas()} more not yet in the journal")
  }

  text
}
