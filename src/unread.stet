// The files in the drop folder that haven't been read yet. The watch's tasks add them, and the task
// that takes the steps reads them.
import tasks

pub type Notice =
  | listed   // It was already there when the whole folder was looked through.
  | landed   // Its writer has closed it, or renamed it into place.
  | changed  // It may still be open. But a link, or a file that's kept open, gets no other notice.

pub data Arrival { name: Text, notice: Notice }

pub const changed = tasks.Notify.new()

pub shared port Unread = UnreadFiles {
  add_noticed,
  has_noticed,
  ask_for_listing,
  is_listing_due,
  begin_listing,
  is_listing,
  end_listing,
  clear,
  first,
  remove,
}

pub type UnreadFiles {
  noticed: Deque<Arrival> = Deque(),
  listed: List<Text> = [],
  is_due: Bool = false,        // A listing has been asked for since the last one began.
  is_under_way: Bool = false,  // The last one hasn't ended.
}

pub fn UnreadFiles.new() -> UnreadFiles { UnreadFiles {} }

fn UnreadFiles.add_noticed(edit self, notices: Map<Text, Notice>) {
  for name, notice in notices { @noticed.push_back(Arrival { name, notice }) }
  changed.wake_all()
}

fn UnreadFiles.has_noticed(self) -> Bool { not @noticed.is_empty() }

fn UnreadFiles.ask_for_listing(edit self) {
  @is_due = true
  changed.wake_all()
}

fn UnreadFiles.is_listing_due(self) -> Bool { @is_due }

fn UnreadFiles.begin_listing(edit self) {
  @is_due = false
  @is_under_way = true
}

fn UnreadFiles.is_listing(self) -> Bool { @is_under_way }

fn UnreadFiles.end_listing(edit self, take names: List<Text>) {
  @listed = names
  @is_under_way = false
  changed.wake_all()
}

fn UnreadFiles.clear(edit self) {
  self = UnreadFiles {}
  changed.wake_all()
}

// What has just landed doesn't wait for the end of a long listing. Analyzers tend to name files by
// their time, so a listing is read from its end, which finds the newest soonest.
fn UnreadFiles.first(self) -> Arrival? {
  @noticed.first() else Arrival { name: try @listed.last(), notice: :listed }
}

// Crosses off what `first` returned, once it has been read.
fn UnreadFiles.remove(edit self, arrival: Arrival) {
  if arrival.notice is :listed {
    if @listed.last() == arrival.name { _ = @listed.pop() }
  } else if @noticed.first() == arrival {
    _ = @noticed.pop_front()
    if @noticed.is_empty() { changed.wake_all() }
  }
}
