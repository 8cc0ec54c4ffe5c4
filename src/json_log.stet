// The log, as lines of JSON on standard error. std's JsonLogger blocks while nobody reads that,
// which would hold the pump at its rate however stale the readings got. This one never waits.
import exec
import logging
import net
import runtime
import system { LogRecord }
import tasks

// About 7,000 lines are kept for a reader that has fallen behind.
const max_unsent_bytes = 1_000_000

const retry_every = 20ms
const fell_behind = tasks.Notify.new()

pub port Backlog {
  // Writes what there's room for, and returns whether that was everything.
  flush() -> Bool
}

pub shared type JsonLog { stream: net.ConnId?, unsent: List<u8> = [], lost_lines: Int = 0 }

pub fn JsonLog.open() -> JsonLog {
  runtime.use_json_log()
  JsonLog { stream: if Exec.standard_stream(:error) is :ok(stream) { stream } else { none } }
}

pub JsonLog is Log {
  forward is_enabled

  fn line(edit self, line: LogLine) { @record(logging.wrap_plain_line(line)) }

  // Once a line is lost, so are the rest until the reader has caught up. That leaves a single gap.
  fn record(edit self, record: LogRecord) {
    if @lost_lines > 0 or @unsent.size >= max_unsent_bytes {
      @lost_lines += 1
    } else {
      @add(record)
    }

    if not @flush() { fell_behind.wake_all() }
  }
}

pub JsonLog is Backlog {
  fn flush(edit self) -> Bool {
    @write_unsent()
    if @unsent.is_empty() and @lost_lines > 0 {
      @add(LogRecord.with_level(:warn, "{@lost_lines} log lines were lost"))
      @lost_lines = 0
      @write_unsent()
    }

    @unsent.is_empty()
  }
}

fn JsonLog.add(edit self, record: LogRecord) {
  @unsent.extend(record.json(Clock.now()).unquoted())
  @unsent.push('\n')
}

fn JsonLog.write_unsent(edit self) {
  if @unsent.is_empty() { return }
  stream = @stream else {
    // With no stream of its own, a log that may block is better than none.
    _ = Stderr.write(@unsent)
    @unsent.clear()
    return
  }

  // A write that fails doesn't say how far it got. So each has one line, which is tried again from
  // the start of a new one. A full disk may get room, and a named pipe a new reader.
  var done = 0
  while @unsent[done..].find('\n') is some(end) {
    :sent(count) = Net.write_some(stream, @unsent[done..=done + end]) else {
      if end > 0 { @unsent.insert(done, '\n') }
      break
    }

    done += count
    if count <= end { break }
  }

  @unsent.remove_range(0, done)
}

// Runs until its task is canceled.
pub fn keep_flushing() {
  while fell_behind.wait_until(forever, () => not Backlog.flush()) {
    if tasks.sleep(retry_every) is not :woke { return }
  }
}

// Gives a slow reader a second to take the last lines.
pub fn finish() {
  tasks.limit_waits(1s, () => while not Backlog.flush() and tasks.sleep(retry_every) is :woke {})
}
