// Keeps other copies of the program off the pump, since each would step from a rate of its own.
import io
import json
import ./command_file { Command }

pub unique type PumpLock { path: Path, held: Held?, last_saved: Command? = none }

// The file's lock also works across machines, and the folder's still holds if someone deletes that
// file.
unique type Held { folder: io.Stat, locks: (io.Lock, io.Lock) }

// The pump's folder was replaced, and someone else has locked the new one or put a command there.
pub data TakenOver {}

// Fails with :busy if another copy has it.
pub fn PumpLock.acquire(path: Path) -> PumpLock {
  claim if succeeds { io.lock returned _ and io.lock never failed }

  PumpLock { path, held: hold(path) }
}

fn hold(path: Path) -> Held {
  Held { folder: identify(path), locks: (io.lock("{path}/.lock", 0s), io.lock("{path}/", 0s)) }
}

fn identify(path: Path) -> io.Stat { io.stat(path) else fail io.error(path, :missing) }

// Makes sure that it's safe to save `next`. Locks stay with their folder, so if the path now leads
// to another, this locks that one, and checks that the pump hasn't been told anything else.
pub fn PumpLock.confirm(edit self, next: Command) {
  folder = identify(@path)
  if @held is some(held) and held.folder.is_same_file(folder) { return }

  // The old lock file may have been moved to the new folder.
  @held = none
  renewed = hold(@path) catch io.Error { reason: :busy, .. } { fail TakenOver {} }
  found = command_file.load(@path) catch json.Error(_) { fail TakenOver {} }

  // A write of `next` that seemed to fail may have got through.
  if found is not none and found != @last_saved and found != next { fail TakenOver {} }
  @held = renewed
}

pub fn PumpLock.note_saved(edit self, command: Command) { @last_saved = command }
