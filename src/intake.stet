// Offers each file that lands to the controller, and logs the ones that are skipped.
import io
import logging
import tasks
import ./controller { Controller, Now, Received, Refusal }
import ./drop_folder
import ./reading { Defect }
import ./unread { Arrival, Unread }
import ./warned { Warned }

// That's ample for a small folder. A large or slow one mustn't use up the whole of a short run.
const max_first_look = 500ms

pub unique type Intake {
  folder: Path,
  // A file's name and contents. One delivery may be noticed several times, as it's written, closed
  // and given its mode, and those aren't worth logging as repeats.
  last_offered: (Text, List<u8>)? = none,
  // A listing may have years of old readings, which get one line in the log between them.
  old_files: Int = 0,
  // A file that's gone by the time that it's read may have been the log, on its way to a new name.
  // So only one such file is warned of between two readings.
  has_missed_file: Bool = false,
}

pub fn Intake.new(folder: Path) -> Intake { Intake { folder } }

pub fn now() -> Now {
  claim last Clock.now returned wall and result.wall == wall
  claim last Clock.monotonic returned monotonic and result.monotonic == monotonic

  Now { wall: Clock.now(), monotonic: Clock.monotonic() }
}

// Whether the waiting reading and the timeout are as they were, or come from an accepted reading.
pub spec fn is_fed_by_offers(was: Controller, state: Controller) -> Bool {
  (state.waiting is none
      or state.waiting == was.waiting
      or any Controller.offer(_, sample, time) returned _ {
        state.waiting == Received { sample, at: time.wall }
      })
    and (state.stale_at == was.stale_at
      or any Controller.offer(_, _, time) returned _ {
        state.stale_at == time.monotonic + was.settings.stale_after
      })
}

// Takes in the files that are there at the start, so that they come before a step that's due at
// once. It reads for at most `duration` once they're listed, and leaves the rest for `collect`.
pub fn Intake.take_first_look(edit self, edit state: Controller, duration: Duration) {
  claim state.command == old state.command and state.settings == old state.settings
  claim is_fed_by_offers(old state, state)

  drop_folder.check_watch()
  tasks.limit_waits(max_first_look, () => @take_in_listing(edit state, duration))
}

fn Intake.take_in_listing(edit self, edit state: Controller, duration: Duration) {
  claim state.command == old state.command and state.settings == old state.settings
  claim is_fed_by_offers(old state, state)

  _ = unread.changed.wait_until(forever, () => not (Unread.is_listing_due() or Unread.is_listing()))
  deadline = Clock.monotonic() + duration
  while not tasks.is_canceled() and Clock.monotonic() < deadline and Unread.first() is not none {
    invariant is_fed_by_offers(old state, state)

    @take_in_next(edit state)
  }
}

// Takes in readings for `duration`, or until the task is canceled. The rest wait for the next call.
pub fn Intake.collect(edit self, edit state: Controller, duration: Duration) {
  // Taking readings in never changes the rate. Only the next step can.
  claim state.command == old state.command and state.settings == old state.settings
  claim is_fed_by_offers(old state, state)

  drop_folder.check_watch()

  deadline = Clock.monotonic() + duration
  while not tasks.is_canceled() {
    invariant is_fed_by_offers(old state, state)

    time_left = deadline - Clock.monotonic()
    if time_left <= 0s { return }
    _ = unread.changed.wait_until(time_left, () => Unread.first() is not none)
    @take_in_next(edit state)
  }
}

fn Intake.take_in_next(edit self, edit state: Controller) {
  claim state.command == old state.command and state.settings == old state.settings
  claim is_fed_by_offers(old state, state)

  if Unread.first() is some(arrival) {
    @take_in(edit state, arrival)

    // A read that was cut short is tried again.
    if not tasks.is_canceled() { Unread.remove(arrival) }
  }

  if @old_files > 0 and Unread.first() is none {
    logging.info("old readings skipped", [("count", "{@old_files}")])
    @old_files = 0
  }
}

fn Intake.take_in(edit self, edit state: Controller, arrival: Arrival) {
  claim state.command == old state.command and state.settings == old state.settings
  claim is_fed_by_offers(old state, state)

  @offer_file(edit state, arrival) catch e {
    if tasks.is_canceled() { return }
    match e {
      Refusal(:not_newer | :expired) if arrival.notice is :listed => @old_files += 1
      Refusal(refusal) => log_skipped(arrival.name, refusal.message)
      Defect(:half_written) if arrival.notice is :changed => {}  // The rest may be on its way.
      Defect(defect) => log_skipped(arrival.name, defect.message)
      io.Error { reason: :is_folder, .. } => {}
      io.Error { reason: :too_large | :not_file, .. } if not Warned.add(arrival.name) => {}
      io.Error { reason: :missing, .. } if replace(edit @has_missed_file, true) => {}
      io.Error(failure) => log_skipped(arrival.name, "it can't be read: {failure.reason}")
    }
  }
}

fn Intake.offer_file(edit self, edit state: Controller, arrival: Arrival) {
  // Once a file is read it's parsed, and if it's good it's offered.
  claim after drop_folder.read returned _ { reading.parse called }
  claim after reading.parse returned _ { Controller.offer called }

  contents = drop_folder.read(@folder, arrival.name)
  Warned.forget(arrival.name)
  sample = reading.parse(contents) catch defect {
    if is_own_log(contents) { return }
    fail defect
  }

  is_repeat = @last_offered == (arrival.name, contents)
  @last_offered = (arrival.name, contents)

  // A repeat is still offered, since the clock may have caught up with its date.
  replaced = state.waiting?.sample.taken_at
  state.offer(sample, now()) catch refusal {
    if is_repeat { return }
    fail refusal
  }

  @has_missed_file = false
  logging.info("reading accepted", [("file", "{arrival.name}"), ("reading", "{sample.taken_at}")])
  if replaced is some(taken_at) {
    logging.info("reading replaced before its step", [("reading", "{taken_at}")])
  }
}

// To warn of a file that these warnings are written to would only make another.
fn is_own_log(contents: [u8]) -> Bool { contents.contains(`"msg":"reading skipped"`) }

fn log_skipped(name: Str, reason: LogLine) {
  logging.warn("reading skipped", [("file", "{name}"), ("reason", reason)])
}
