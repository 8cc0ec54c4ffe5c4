// Notices the files that land in the drop folder. If the folder goes missing or is replaced, the
// watch starts again when it can. It has tasks of its own, so the pump's steps go on meanwhile.
import cores
import io
import logging
import system
import tasks
import unix { Watch, Watcher }
import ./skips { Skips }
import ./unread { Notice, Unread }

// A reading is about a hundred bytes, so there's no point in loading a stray video.
const max_file_bytes = 4096

// The pump's next step waits for a file that's being read. One that's leased to its writer, or a
// disk that has hung, would otherwise hold the pump at its rate.
const max_answer_time = 2s

const check_is_due = tasks.Notify.new()

// The path now leads to another folder.
data Replaced {}

// Logs that the watch has begun or been lost. A loss is logged once, however many tries fail.
type WatchLog { has_reported_loss: Bool = false }

fn WatchLog.report_watching(edit self, path: Path) {
  @has_reported_loss = false
  logging.info("watching for readings", [("folder", "{path.display()}")])
}

fn WatchLog.report_loss(edit self, cause: io.Error) {
  if not @has_reported_loss {
    logging.error("can't watch for readings", [("reason", "{cause}")])
  }

  @has_reported_loss = true
}

// Hidden names are for files that are still being copied in.
fn is_hidden(name: Str) -> Bool { name.starts_with(".") }

// Makes calls on files, and fails with :busy if they take longer than `limit`.
fn ask_disk<R: Owned>(
  path: Path,
  limit: Duration,
  calls: concurrent fn() -> R fails io.Error,
) -> R {
  tasks.limit_waits(limit, () => cores.without_blocking(calls)) catch cores.Interrupted(_) {
    fail io.error(path, :busy)
  }
}

// Has `keep_watching` make sure that the folder is being watched, and doesn't wait for that.
pub fn check_watch() { check_is_due.wake_all() }

fn wait_for_check() -> Bool { check_is_due.wait() is :woke }

// Adds each file that lands to Unread, from the first `check_watch` until its task is canceled. A
// watch that's lost starts again at the next check.
pub fn keep_watching(path: Path) {
  var log = WatchLog {}
  while wait_for_check() {
    watch_path(path, edit log) catch cause {
      Unread.clear()
      if not tasks.is_canceled() { log.report_loss(cause) }
    }
  }
}

// Watches whichever folder `path` leads to. If that's replaced, it moves to the new one at once.
fn watch_path(path: Path, edit log: WatchLog) {
  while not tasks.is_canceled() {
    watch_folder(path, edit log) catch Replaced(_) { Unread.clear() }
  }
}

// Watches the folder that's at `path` now, and fails once that watch is of no more use. This isn't
// a TreeWatch, since that reports nothing while it makes listings of its own.
fn watch_folder(path: Path, edit log: WatchLog) {
  folder = identify(path)

  // The watch starts before the listing, so that no file can land unseen between the two.
  watcher = match Watch.open() {
    :ok(opened) => opened
    :failed(reason) => fail io.error(path, reason)
  }

  if Watch.add(watcher, path) is :failed(reason) { fail io.error(path, reason) }

  _ = tasks.all(
    () => {
      list(path)
      log.report_watching(path)
      while unread.changed.wait_until(forever, () => Unread.is_listing_due()) { list(path) }
    },
    () => keep_taking_notices(watcher, path),
    () => keep_checking(path, folder),
  )
}

fn identify(path: Path) -> io.Stat {
  found = ask_disk(path, max_answer_time, () => io.Folder.open_to_read(path).stat())
  found else fail io.error(path, :missing)
}

fn list(path: Path) {
  Skips.note_listing()
  Unread.begin_listing()
  names = ask_disk(path, forever, () => io.list_names(path))
  Unread.end_listing(names.filter(name => not is_hidden(name)))
}

// Linux doesn't report that the path leads somewhere new, as after a mount, so this compares.
fn keep_checking(path: Path, folder: io.Stat) {
  while wait_for_check() {
    found = identify(path) catch e {
      // A disk that's busy with a listing may answer nothing else, and would never get to its end.
      if e.reason is :busy and Unread.is_listing() { continue }
      fail e
    }

    if not found.is_same_file(folder) { fail Replaced {} }
  }
}

// Changes are left with Linux until the last ones are dealt with, so a flood can't fill the memory.
fn keep_taking_notices(watcher: Watcher, path: Path) {
  while unread.changed.wait_until(forever, () => not Unread.has_noticed()) {
    changes = match Watch.read(watcher) {
      :ok(found) => found
      :failed(reason) => fail io.error(path, reason)
      else => return
    }

    var notices = Map<Text, Notice>()
    for change in changes {
      name = system.decode_file_name(change.name)
      match change.kind {
        :events_lost => Unread.ask_for_listing()
        :watch_ended => fail io.error(path, :missing)
        _ if change.is_folder or is_hidden(name) => {}
        :closed_after_write => notices[name] = :landed
        :moved_here => {
          notices[name] = :landed
          Skips.note_moved_here(name, change.move_id)
        }
        :created | :written => notices[name] = :changed
        // Some uploaders only let others read a file once they've closed it.
        :metadata_changed => if not notices.has(name) { notices[name] = :changed }
        :moved_away => Skips.note_moved_away(name, change.move_id)
        :removed => Skips.note_removed(name)
        :unreadable => {}
      }
    }

    Unread.add_noticed(notices)
  }
}

// Others write to this folder, so a link isn't followed and a pipe isn't opened. A large file fails
// as :too_large even if its mode forbids reading it, since anyone can see its size.
pub fn read(path: Path, name: Str) -> List<u8> {
  claim before io.Folder.read(folder, asked, _) {
    asked == name and any io.Folder.open_to_read(from) returned opened {
      from == path and opened.name == folder.name
    }
  }

  claim if succeeds { last io.Folder.read returned contents and result == contents }

  ask_disk(path, max_answer_time, () => {
    folder = io.Folder.open_to_read(path)
    folder.read(name, max_file_bytes) catch e {
      if e.reason is :denied and folder.stat(name) is some(found) and found.size > max_file_bytes {
        fail folder.error(name, :too_large)
      }

      fail e
    }
  })
}
