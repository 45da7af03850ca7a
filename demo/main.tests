import system { FakeLog, FakeStdout }

test "the demo prints an agreement, and then a clash" {
  var stdout = FakeStdout.new()
  code = with Console = edit stdout, Log = FakeLog.new() { main() }
  expect code == 0
  expect stdout.out.utf8_lossy().lines() == [
    "Agreed on v2, json, batch",
    "  without v3: proxy doesn't support cbor; v3 requires cbor",
    "  without v1: v2 ranks higher",
    "  without cbor: proxy doesn't support it",
    "  without push: push excludes batch; batch was picked first",
    "  without stream: proxy doesn't support cbor; v3 requires cbor; stream requires v3",
    "No agreement between client and proxy",
    "  proxy doesn't support cbor",
    "  v3 requires cbor",
    "  stream requires v3",
    "  client insists on stream",
  ]
}
