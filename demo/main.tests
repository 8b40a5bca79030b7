import system { FakeLog, FakeStdout }

const transcript = """
  Four blocks, as header + contents:
       0  block  1 + 32
      33  log    1 + 243
     277  block  1 + 2
     280  block  1 + 16
     297  hole   1751
  The log grows to the right, takes a longer header, and leaves one byte:
       0  hole   33
      33  log    2 + 244
     279  hole   1
     280  block  1 + 16
     297  hole   1751
  It slides left, and fills both holes exactly:
       0  log    2 + 278
     280  block  1 + 16
     297  hole   1751
  Only now does it move away:
       0  hole   280
     280  block  1 + 16
     297  log    2 + 600
     899  hole   1149
  Refused: the heap has no room for a block of size 2000
  The log still starts with 06:00 4.5C
  """

test "the log uses both neighbors before it moves away" {
  var stdout = FakeStdout.new()
  code = with Console = edit stdout, Log = FakeLog.new() { main() }
  expect code == 0
  expect stdout.out.utf8_lossy() == "{transcript}\n"
}
