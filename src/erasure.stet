// Erases messages from a mail file, while deliveries are kept out.
//
// The file is replaced whole, so a crash or a reader never meets half of the work.
import file_changes
import file_details
import io
import ./deliveries { Replaced }
import ./mail { Span }
import ./mail_file
import ./placeholder

// Writes a copy of the mail file with placeholders for these spans, which are in order. Returns
// how many of the file's bytes it stands for.
pub fn write_draft(folder: Path, file: io.File, spans: [Span]) -> Size {
  size = file.size()
  if spans.any(span => span.end > size) { fail file.error(:changed) }

  draft = io.create_new(draft_path(folder), replacing: mail_file.real_path(folder))
  file_changes.write_from(draft, 0, (edit out) => {
    var copied: Size = 0
    for span in spans {
      file.read_with(copied, span.start - copied, chunk => out.add(chunk))
      out.add(placeholder.text(span.number, span.reason))
      copied = span.end
    }

    file.read_with(copied, size - copied, chunk => out.add(chunk))
  })

  // `create_new` keeps only what it may, and this fails if that isn't everything.
  was = file_details.metadata_of(file)
  file_details.set_metadata(draft, mode: was.mode, user: was.user, group: was.group)
  draft.sync()
  size
}

// Puts the draft in the place of `file`. `copied` is what `write_draft` returned.
pub fn commit_draft(folder: Path, file: io.File, copied: Size) -> Replaced {
  path = mail_file.real_path(folder)
  current = mail_file.open(folder)
  if not current.stat().is_same_file(file.stat()) { fail file.error(:changed) }

  // Until the rename is durable, a power cut would lose what's delivered to the new file.
  draft = io.open(draft_path(folder))
  draft.lock(0s, shared: true)
  may_have_writer = io.is_open_for_writing(path) != false
  io.rename(draft_path(folder), path)
  Replaced { file: current, copied, may_have_writer }
}

// A draft that a crash left may hold mail that's disposed of later. This also makes the folder's
// last save or rename durable, in case its run was stopped before it could.
pub fn discard_draft(folder: Path) { io.remove(draft_path(folder)) }

fn draft_path(folder: Path) -> Path { "{folder}/mail.mbox.disposing" }
