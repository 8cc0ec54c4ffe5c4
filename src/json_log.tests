import unix { FakeStderr }

with Stderr = FakeStderr {}

test "with no stream of its own, the log still goes to standard error" {
  with Log, Backlog = JsonLog { stream: none } {
    logging.info("started")
    logging.warn("readings are stale")
    expect Backlog.flush()
  }

  // Each line begins with its time.
  expect Stderr.bytes.utf8_lossy().lines().map(line => line.cut(',').1 else line)
    == [`"level":"info","msg":"started"}`, `"level":"warn","msg":"readings are stale"}`]
}
