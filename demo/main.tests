import system { FakeLog, FakeStdout }

test "one edit is saved, and a stranger's line, a stale version and a missing one are refused" {
  var stdout = FakeStdout.new()
  code = with Console = edit stdout, Log = FakeLog.new() { main() }
  expect code == 0
  expect stdout.out.utf8_lossy().lines() == [
    `unlink order_tags: order_id=1, tag_id="rush"`,
    "delete options 101",
    "update lines 10: quantity=2",
    `insert lines 500: order_id=1, quantity=1, product_id="cocoa"`,
    "update options 100: line_id=500",
    "update orders 1: version=4",
    `link order_tags: order_id=1, tag_id="gift"`,
    "delete lines 11",
    "refused: lines[0] doesn't belong to this record",
    "refused: version is out of date",
    "refused: version must be sent, as a whole number",
  ]
}
