expect applies_to(each("From a\n", "x\nFrom a\n", "x\n>>From \n"))
expect not applies_to(each("", "From: a\n", "From\n a\n", "x From a\n", "> From a\n", "\rFrom a\n"))

// Journals hold digests of this, so it must never change.
expect of("From a@b\r\nFrom: a\n\n>>From\n\tx\n >From y\nx>From z\n>From").utf8_lossy()
  == "From\nFrom\n>>From\n>From\n"
