import system { FakeLog, FakeStdout }

test "the demo tells its story" {
  var stdout = FakeStdout.new()
  code = with Console = edit stdout, Log = FakeLog.new() { main() }
  expect code == 0
  expect stdout.out.utf8_lossy() == """
    A cosmic ray flips one bit.
    corrected error at bank 0, row 0, column 256: no pattern yet
    task 1 reads 4071 from page 1

    A row starts to fail, and the patrol comes across it.
    corrected error at bank 1, row 1, column 256: no pattern yet
    corrected error at bank 1, row 1, column 257: no pattern yet
    corrected error at bank 1, row 1, column 258: row 1 of bank 1 is failing
      moved page 2 from frame 2 to frame 4
      retired frames: 2, 3
    509 more reports come from that line
    task 3 reads 815 from page 2

    The belt map is damaged, but it has a clean copy.
    uncorrectable error at bank 0, row 0, column 0: no pattern yet
      reloaded page 0 from frame 0 to frame 5
      retired frames: 0
    task 2 reads 12 from page 0

    The list of bags is damaged, and it has none.
    uncorrectable error at bank 0, row 0, column 256: the cell is bad
      lost page 1
      retired frames: 1
      harmed tasks: 1, 2
    task 1 faults on page 1: the page was lost to an uncorrectable error
    task 2 faults on page 1: the page was lost to an uncorrectable error
    task 3 reads 815 from page 2

    4 frames are retired.

    """
}
