// Journals and mail files are all opened at one moment, and any failure is reported when they're
// read.
import io

// An open file, or why it couldn't be opened.
pub type Opened = file(io.File) | failed(io.Error)

pub fn Opened.file_or_fail(self) -> read io.File {
  match self {
    :file(file) => file
    :failed(e) => fail e
  }
}
