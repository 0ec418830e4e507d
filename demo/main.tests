import system { FakeStdout }

// The trip's time was worked out separately, a section at a time.
test "the demo prints the quickest trip and its pieces" {
  var stdout = FakeStdout.new()
  code = with Console = edit stdout { main() }
  expect code == 0
  printed = stdout.out.utf8_lossy()
  expect printed.contains("a query takes 3 calls at most")
  expect printed.ends_with("""
    Sections 1234..8765 take 289845 s, from left lane to left lane:
      1234..1238
      1238..5000
      5000..8762
      8762..8765

    """)
}
