// The list command.
import io
import printf
import time
import ./archive { Mailbox }
import ./chain { Chain, count_messages, has_disposal }
import ./entry { Number, Reason }
import ./report

// What a chain says about one message.
pub data Row { archived_at: Moment, disposal: Disposed? = none }

pub data Disposed { at: Moment, reason: Reason }

pub fn run(folder: Path) -> u8 {
  claim never uses files except [files.read, io.File.lock, io.File.unlock]

  mailbox = archive.inspect_one(folder, keeps_from_lines: true)
  chain = mailbox.sound_chain() else return report.refuse(mailbox)
  for index, row in rows(chain) { print(mailbox, index + 1, row) }
  0
}

// A row for each message, in order.
pub fn rows(chain: Chain) -> List<Row> {
  claim result.size == count_messages(chain.entries)

  // It leaves out no disposal, and makes none up.
  claim every i in 0..result.size {
    (result[i].disposal is not none) == has_disposal(chain.entries, i + 1)
  }

  var found = List<Row>()
  for entry in chain.entries {
    match entry.record {
      :message(_) => found.push(Row { archived_at: entry.written_at })
      :dispose(disposal) => found[disposal.message - 1].disposal = Disposed {
        at: entry.written_at,
        reason: disposal.reason,
      }
      :start(_) | :anchor(_) => {}
    }
  }

  found
}

// The mailbox has to have been inspected with `keeps_from_lines`.
pub fn print(mailbox: Mailbox, number: Number, row: Row) {
  details = if row.disposal is some(disposal) {
    "disposed of at {time.format(disposal.at)}: {disposal.reason}"
  } else {
    printf.replace_control_chars(mailbox.from_lines[number - 1].utf8_lossy())
  }

  Console.print("{number} {time.format(row.archived_at)} {details}")
}
