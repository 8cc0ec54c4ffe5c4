// Offers each file that lands to the controller.
import logging
import tasks
import ./controller { Controller, Now, Received }
import ./drop_folder
import ./reading
import ./skips { Outcome }
import ./unread { Unread }

// That's ample for a small folder. A large or slow one mustn't use up the whole of a short run.
const max_first_look = 500ms

pub fn now() -> Now {
  claim last Clock.now returned wall and result.wall == wall
  claim last Clock.monotonic returned monotonic and result.monotonic == monotonic

  Now { wall: Clock.now(), monotonic: Clock.monotonic() }
}

// Whether the waiting reading and the timeout are as they were, or come from an accepted reading.
pub spec fn is_fed_by_offers(was: Controller, state: Controller) -> Bool {
  (state.waiting is none
      or state.waiting == was.waiting
      or any Controller.offer(_, sample, time) returned _ {
        state.waiting == Received { sample, at: time.wall }
      })
    and (state.stale_at == was.stale_at
      or any Controller.offer(_, _, time) returned _ {
        state.stale_at == time.monotonic + was.settings.stale_after
      })
}

// Reads the files that are there at the start, so that they come before a step that's due at once.
// Any that it has no time for are left for `collect`.
pub fn first_look(folder: Path, edit state: Controller, duration: Duration) {
  claim state.command == old state.command and state.settings == old state.settings
  claim is_fed_by_offers(old state, state)

  // The watch lists the folder as it starts. Asking makes that listing due before it has begun.
  Unread.ask_for_listing()
  drop_folder.check_watch()
  tasks.limit_waits(max_first_look, () => drain_listing(folder, edit state, duration))
}

// Waits for the listing, and then reads files until there are none left or `duration` has passed.
fn drain_listing(folder: Path, edit state: Controller, duration: Duration) {
  claim state.command == old state.command and state.settings == old state.settings
  claim is_fed_by_offers(old state, state)

  _ = unread.changed.wait_until(forever, () => not (Unread.is_listing_due() or Unread.is_listing()))
  deadline = Clock.monotonic() + duration
  while not tasks.is_canceled() and Clock.monotonic() < deadline and Unread.first() is not none {
    handle_next_file(folder, edit state)
  }
}

// Reads files as they land, for `duration` or until the task is canceled. The rest wait for the
// next call.
pub fn collect(folder: Path, edit state: Controller, duration: Duration) {
  // Taking readings in never changes the rate. Only the next step can.
  claim state.command == old state.command and state.settings == old state.settings
  claim is_fed_by_offers(old state, state)

  drop_folder.check_watch()

  deadline = Clock.monotonic() + duration
  while not tasks.is_canceled() {
    time_left = deadline - Clock.monotonic()
    if time_left <= 0s { return }
    _ = unread.changed.wait_until(time_left, () => Unread.first() is not none)
    handle_next_file(folder, edit state)
  }
}

// Offers the first unread file, if there is one, logs what came of it and crosses it off.
fn handle_next_file(folder: Path, edit state: Controller) {
  claim state.command == old state.command and state.settings == old state.settings
  claim is_fed_by_offers(old state, state)

  if Unread.first() is some(arrival) {
    skips.report(arrival, offer_file(folder, arrival.name, edit state))

    // A read that was cut short is tried again.
    if not tasks.is_canceled() { Unread.remove(arrival) }
  }

  if Unread.first() is none { skips.report_old_readings() }
}

fn offer_file(folder: Path, name: Str, edit state: Controller) -> Outcome {
  claim state.command == old state.command and state.settings == old state.settings
  claim is_fed_by_offers(old state, state)

  // Once a file is read it's parsed, and if it's good it's offered. Even a repeat is, since the
  // clock may have caught up with its date.
  claim after drop_folder.read returned _ { reading.parse called }
  claim after reading.parse returned _ { Controller.offer called }

  contents = drop_folder.read(folder, name) catch e { return :unreadable(e.reason) }
  sample = reading.parse(contents) catch defect { return :defective(contents, defect) }
  replaced = state.waiting?.sample.taken_at
  state.offer(sample, now()) catch refusal { return :refused(contents, refusal) }

  logging.info("reading accepted", [("file", "{name}"), ("reading", "{sample.taken_at}")])
  if replaced is some(taken_at) {
    logging.info("reading replaced before its step", [("reading", "{taken_at}")])
  }

  :accepted(contents)
}
