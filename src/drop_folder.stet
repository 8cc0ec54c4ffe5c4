// Notices the files that land in the drop folder. If the folder goes missing or is replaced, the
// watch starts again when it can, and the pump's steps go on meanwhile.
import cores
import file_watch { TreeWatch }
import io
import logging
import system
import tasks

// A reading is about a hundred bytes, so there's no point in loading a stray video.
const max_file_bytes = 4096

// The pump's next step waits for any call on the folder, so each has a limit. A file that's leased
// to its writer, or a disk that has hung, would otherwise hold the pump at its rate.
const max_answer_time = 2s
const max_listing_time = 1m

pub unique type DropFolder {
  pub readonly path: Path,
  watching: Watching? = none,
  has_reported_loss: Bool = false,
}

unique type Watching {
  changes: TreeWatch,
  folder: io.Stat,
  // These are the files that haven't been read yet. Analyzers tend to name files by their time, so
  // a listing is read from its end, which finds the newest soonest.
  noticed: Deque<Arrival> = Deque(),
  listed: List<Text>,
}

pub type Notice =
  | listed   // It was already there when the whole folder was looked through.
  | landed   // Its writer has closed it, or renamed it into place.
  | changed  // It may still be open. But a link, or a file that's kept open, gets no other notice.

pub data Arrival { name: Text, notice: Notice }

pub fn DropFolder.new(path: Path) -> DropFolder { DropFolder { path } }

// Hidden names are for files that are still being copied in.
fn is_ignored(name: [u8], is_folder: Bool) -> Bool { is_folder or name.starts_with(".") }

// Makes calls on files, and fails with :busy if they take longer than `limit`.
fn ask_disk<R: Owned>(
  path: Path,
  limit: Duration,
  calls: concurrent fn() -> R fails io.Error,
) -> R {
  tasks.limit_waits(limit, () => cores.without_blocking(calls)) catch cores.Interrupted(_) {
    fail io.error(path, :busy)
  }
}

// Makes sure that the folder is being watched. If it wasn't, all its files count as arrivals.
pub fn DropFolder.check_watch(edit self) {
  @watch_current_folder() catch e { @lose_watch(e) }
}

// Linux doesn't report that the path leads somewhere new, as after a mount, so this compares.
fn DropFolder.watch_current_folder(edit self) {
  path = @path
  found = ask_disk(path, max_answer_time, () => io.Folder.open_to_read(path).stat())
  folder = found else fail io.error(path, :missing)
  if edit @watching is some(watching) and watching.folder.is_same_file(folder) {
    // What has just landed doesn't wait for the end of a long listing.
    if watching.noticed.is_empty() and not watching.listed.is_empty() {
      watching.take_notices(path, 10ms)
    }

    return
  }

  // The watch starts before the listing, so that no file can land unseen between the two.
  changes =
    ask_disk(path, max_listing_time, () => file_watch.watch_tree_filtered(path, [], is_ignored))
  @watching = Watching { changes, folder, listed: list(path) }
  @has_reported_loss = false
  logging.info("watching for readings", [("folder", "{path.display()}")])
}

pub fn DropFolder.has_unread(self) -> Bool {
  @watching is some(watching) and not (watching.noticed.is_empty() and watching.listed.is_empty())
}

// Returns the next file to read, and waits up to `time` for one. It may return early with none.
pub fn DropFolder.next(edit self, time: Duration) -> Arrival? {
  is_caught_up = not @has_unread()
  edit watching = @watching else {
    _ = tasks.sleep(time)
    return none
  }

  if is_caught_up {
    watching.take_notices(@path, time) catch e {
      @lose_watch(e)
      return none
    }
  }

  watching.noticed.pop_front() else Arrival { name: try watching.listed.pop(), notice: :listed }
}

fn Watching.take_notices(edit self, path: Path, time: Duration) {
  changes = tasks.limit_waits(time, () => @changes.next_skipping(is_ignored)) else return
  var notices = Map<Text, Notice>()
  for change in changes {
    name = system.decode_file_name(change.name)
    match change.kind {
      :closed_after_write | :moved_here => notices[name] = :landed
      :created | :written => notices[name] = :changed
      // Some uploaders only let others read a file once they've closed it.
      :metadata_changed => if not change.is_folder and not notices.has(name) {
        notices[name] = :changed
      }
      :events_lost => {
        @listed = list(path)
        return
      }
      :watch_ended => fail io.error(path, :missing)
      :moved_away | :removed | :unreadable => {}
    }
  }

  for name, notice in notices { @noticed.push_back(Arrival { name, notice }) }
}

fn list(path: Path) -> List<Text> {
  names = ask_disk(path, max_listing_time, () => io.list_names(path))
  names.filter(name => not is_ignored(name, false))
}

fn DropFolder.lose_watch(edit self, cause: io.Error) {
  @watching = none
  if not @has_reported_loss and not tasks.is_canceled() {
    logging.error("can't watch for readings", [("reason", "{cause}")])
  }

  @has_reported_loss = true
}

// Others write to this folder, so a link isn't followed and a pipe isn't opened.
pub fn DropFolder.read(self, name: Str) -> List<u8> {
  claim before io.Folder.read(folder, asked, _) {
    asked == name and any io.Folder.open_to_read(path) returned opened {
      path == @path and opened.name == folder.name
    }
  }

  claim if succeeds { last io.Folder.read returned contents and result == contents }

  path = @path
  ask_disk(path, max_answer_time, () => io.Folder.open_to_read(path).read(name, max_file_bytes))
}
