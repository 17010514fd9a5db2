import system { FakeLog, FakeStdout }

test "the tour prints what it should" {
  var stdout = FakeStdout.new()
  code = with Console = edit stdout, Log = FakeLog.new() { main() }
  expect code == 0
  expect stdout.out.utf8_lossy().lines() == [
    `[rows[0\]\x09ok]`,
    "rows[0]\tok",
    "malformed at byte 5: unknown or malformed escape",
    "refused: content could close the quotation, since `)` isn't escaped",
    `path=[rows[0\]] status=ok`,
    `the path is rows[0], and ends at byte 15`,
    "12,Ann",
    `13,"Smith, J"`,
    "malformed in row 1, field 1, at byte 12: a field that holds `\"` has to be quoted",
    "````markdown",
    "Run this:",
    "```sh",
    "make",
    "```",
    "````",
  ]
}
