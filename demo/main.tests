import system { FakeLog, FakeStdout }

test "one edit is saved, and one that names a stranger's line is refused" {
  var stdout = FakeStdout.new()
  code = with Console = edit stdout, Log = FakeLog.new() { main() }
  expect code == 0
  expect stdout.out.utf8_lossy().lines() == [
    `unlink order_tags: order_id=1, tag_id="rush"`,
    "delete options 101",
    "update lines 10: quantity=2",
    `insert lines 500: order_id=1, quantity=1, product_id="cocoa"`,
    "update options 100: line_id=500",
    `link order_tags: order_id=1, tag_id="gift"`,
    "delete lines 11",
    "refused: lines[0] doesn't belong to this record",
  ]
}
