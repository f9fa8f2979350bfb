import system { FakeDisk }

with Fs, Disk, FileInfo, FileControl = FakeDisk.new()

test "mail that has grown since its size was noted may have been in mid-delivery" {
  io.make_folders("sales")
  io.save("sales/mail.mbox", "From ann@example.com Thu Jan  7 09:00:00 2027\nA: 1\n\nHi\n")
  file = io.open("sales/mail.mbox")
  view = View.of("sales", file)
  expect view.progress(1, is_last_new: true) == Progress { ready_count: 1, is_more_arriving: false }

  io.open_to_write("sales/mail.mbox").add("Bye\n")
  expect view.progress(1, is_last_new: true) == Progress { ready_count: 0, is_more_arriving: true }
  expect view.progress(1, is_last_new: false)
    == Progress { ready_count: 1, is_more_arriving: false }
}
