import system { FakeLog, FakeStdout }

test "the histogram counts each pixel under its shade" {
  pixels = glow(50)
  counts = histogram(pixels)
  for shade in 0..shades {
    expect counts[shade] == pixels.count(pixel => pixel / 32 == shade)
  }
}

test "the demo prints its offsets and primes, and refuses each second reply" {
  var stdout = FakeStdout.new()
  code = with Console = edit stdout, Log = FakeLog.new() { main() }
  printed = stdout.out.utf8_lossy()
  expect code == 0 and printed.count("already accepted") == 2
  expect printed.contains("offsets [0, 7, 21, 27, 34]\n")
  expect printed.ends_with("primes [2, 3, 5, 7, 11, 13, 17, 19]\n")
}

// Files that were joined by `cat` can each begin with a byte order mark, which takes three bytes.
// This text is cut just in front of one.
test "a record that begins with a byte order mark has its whole size" {
  expect record_offsets("ann,31\nbob,17\n\u{feff}cy,58\ndi,4\n") == [0, 7, 14, 23, 28]
}
