// Notices the files that land in the drop folder. If the folder goes missing or is replaced, the
// watch starts again when it can, and the pump's steps go on meanwhile.
import file_watch { TreeWatch }
import io
import logging
import system
import tasks

// A reading is about a hundred bytes, so there's no point in loading a stray video.
const max_file_bytes = 4096

pub unique type DropFolder {
  pub readonly path: Path,
  watching: Watching? = none,
  has_reported_loss: Bool = false,
}

unique type Watching { changes: TreeWatch, folder: io.Stat }

pub type Notice =
  | listed   // It was already there when the whole folder was looked through.
  | landed   // Its writer has closed it, or renamed it into place.
  | changed  // It may still be open. But a link, or a file that's kept open, gets no other notice.

pub data Arrival { name: Text, notice: Notice }

pub fn DropFolder.new(path: Path) -> DropFolder { DropFolder { path } }

// Hidden names are for files that are still being copied in.
fn is_ignored(name: [u8], is_folder: Bool) -> Bool { is_folder or name.starts_with(".") }

// Makes sure that the folder is being watched. If it wasn't, returns all the files that it has.
pub fn DropFolder.check_watch(edit self) -> List<Arrival> {
  @watch_current_folder() catch e { @lose_watch(e) }
}

// Linux doesn't report that the path leads somewhere new, as after a mount, so this compares.
fn DropFolder.watch_current_folder(edit self) -> List<Arrival> {
  folder = io.stat(@path) else fail io.error(@path, :missing)
  if @watching is some(watching) and watching.folder.is_same_file(folder) { return [] }

  // The watch starts before the listing, so that no file can land unseen between the two.
  changes = file_watch.watch_tree_filtered(@path, [], is_ignored)
  @watching = Watching { changes, folder }
  files = @list()
  @has_reported_loss = false
  logging.info("watching for readings", [("folder", "{@path.display()}")])
  files
}

// Waits up to `time` for files to land. It may return early with none of them.
pub fn DropFolder.wait(edit self, time: Duration) -> List<Arrival> {
  @next_arrivals(time) catch e { @lose_watch(e) }
}

fn DropFolder.next_arrivals(edit self, time: Duration) -> List<Arrival> {
  edit watching = @watching else {
    _ = tasks.sleep(time)
    return []
  }

  changes = tasks.limit_waits(time, () => watching.changes.next_skipping(is_ignored)) else return []
  var notices = Map<Text, Notice>()
  for change in changes {
    name = system.decode_file_name(change.name)
    match change.kind {
      :closed_after_write | :moved_here => notices[name] = :landed
      :created | :written => notices[name] = :changed
      // Some uploaders only let others read a file once they've closed it.
      :metadata_changed => if not change.is_folder and not notices.has(name) {
        notices[name] = :changed
      }
      :events_lost => return @list()
      :watch_ended => fail io.error(@path, :missing)
      :moved_away | :removed | :unreadable => {}
    }
  }

  notices.map((name, notice) => Arrival { name, notice })
}

fn DropFolder.list(self) -> List<Arrival> {
  names = io.list_names(@path).filter(name => not is_ignored(name, false))
  names.map(name => Arrival { name, notice: :listed })
}

fn DropFolder.lose_watch(edit self, cause: io.Error) -> List<Arrival> {
  @watching = none
  if not @has_reported_loss and not tasks.is_canceled() {
    logging.error("can't watch for readings", [("reason", "{cause}")])
  }

  @has_reported_loss = true
  []
}

// Others write to this folder, so a link isn't followed and a pipe isn't opened.
pub fn DropFolder.read(self, name: Str) -> List<u8> {
  claim before io.Folder.read(folder, asked, _) {
    asked == name and any io.Folder.open_to_read(path) returned opened {
      path == @path and opened.name == folder.name
    }
  }

  claim if succeeds { last io.Folder.read returned contents and result == contents }

  io.Folder.open_to_read(@path).read(name, max_file_bytes)
}
