// Decides which skipped files get a warning, and writes it. `SkipHistory.verdict` has every rule.
import logging
import system { FsError }
import tasks
import ./controller { Refusal }
import ./reading { Defect }
import ./unread { Arrival }

// What came of reading a file and offering it to the controller.
pub type Outcome =
  | accepted(contents: List<u8>)
  | refused(contents: List<u8>, refusal: Refusal)
  | defective(contents: List<u8>, defect: Defect)
  | unreadable(reason: FsError)

pub type Verdict = warn(reason: LogLine) | count_as_old | say_nothing

// It's shared because the watch's tasks tell it of renames, removals and listings.
pub shared port Skips = SkipHistory {
  verdict,
  remember,
  count_as_old,
  take_old_count,
  note_listing,
  note_removed,
  note_moved_away,
  note_moved_here,
}

pub type SkipHistory {
  unfit_files: Set<Text> = Set(),          // Those that were warned of as too large, or as pipes.
  unfit_move: Int? = none,                 // The ID of the last rename that took one of those away.
  has_missed_file: Bool = false,           // One has vanished since a reading was last accepted.
  last_offered: (Text, List<u8>)? = none,  // The name and contents of the last intact reading.
  old_files: Int = 0,                      // Old readings that have yet to get their line.
}

pub fn SkipHistory.new() -> SkipHistory { SkipHistory {} }

// Logs the file if it was skipped and that's worth saying. Call it for accepted files too.
pub fn report(arrival: Arrival, outcome: Outcome) {
  // A canceled task leaves its file to be read again, so the warning waits for that. A failed read
  // isn't remembered either, or it would count as warned of.
  if tasks.is_canceled() {
    if outcome is not :unreadable(_) { Skips.remember(arrival.name, outcome) }
    return
  }

  match Skips.verdict(arrival, outcome) {
    :warn(reason) =>
      logging.warn("reading skipped", [("file", "{arrival.name}"), ("reason", reason)])
    :count_as_old => Skips.count_as_old()
    :say_nothing => {}
  }

  Skips.remember(arrival.name, outcome)
}

// Gives one line to the old readings that have been counted since the last call, if there are any.
pub fn report_old_readings() {
  count = Skips.take_old_count()
  if count > 0 { logging.info("old readings skipped", [("count", "{count}")]) }
}

fn SkipHistory.verdict(self, arrival: Arrival, outcome: Outcome) -> Verdict {
  match outcome {
    :accepted(_) => :say_nothing

    // These three keep the log from feeding itself. It may be in the drop folder, where a warning
    // about it is another write to it, and so the cause of another warning.
    // While the log is small, it's known by the warnings in it.
    :defective(contents, _) if contents.contains(`"msg":"reading skipped"`) => :say_nothing
    // A large log or a pipe can't be looked into, so every such file warns just once. That counts
    // on `drop_folder.read` to call a large file too large even if it may not be read.
    :unreadable(:too_large | :not_file) if @unfit_files.has(arrival.name) => :say_nothing
    // A log that's being rotated may be gone by the time that it's read.
    :unreadable(:missing) if @has_missed_file => :say_nothing

    // These four only keep noise out of the log.
    // One delivery may be noticed several times, as it's written, closed and given its mode.
    :refused(contents, _) if @last_offered == (arrival.name, contents) => :say_nothing
    // A listing may have years of old readings.
    :refused(_, :not_newer | :expired) if arrival.notice is :listed => :count_as_old
    // The rest of the file may be on its way.
    :defective(_, :half_written) if arrival.notice is :changed => :say_nothing
    :unreadable(:is_folder) => :say_nothing

    :refused(_, refusal) => :warn(refusal.message)
    :defective(_, defect) => :warn(defect.message)
    :unreadable(reason) => :warn("it can't be read: {reason}")
  }
}

fn SkipHistory.remember(edit self, name: Text, outcome: Outcome) {
  if outcome is not :unreadable(_) { _ = @unfit_files.swap_remove(name) }
  match outcome {
    :accepted(contents) => {
      @last_offered = (name, contents)
      @has_missed_file = false
    }
    :refused(contents, _) => @last_offered = (name, contents)
    :unreadable(:too_large | :not_file) => _ = @unfit_files.add(name)
    :unreadable(:missing) => @has_missed_file = true
    :unreadable(_) | :defective(_, _) => {}
  }
}

fn SkipHistory.count_as_old(edit self) { @old_files += 1 }

fn SkipHistory.take_old_count(edit self) -> Int { replace(edit @old_files, 0) }

// Some changes may have gone unseen, so any name may now be another file's.
fn SkipHistory.note_listing(edit self) { @unfit_files.clear() }

fn SkipHistory.note_removed(edit self, name: Text) { _ = @unfit_files.swap_remove(name) }

// A file that's renamed, as a log is when it's rotated, is still the one that was warned of.
fn SkipHistory.note_moved_away(edit self, name: Text, move_id: Int) {
  if @unfit_files.swap_remove(name) { @unfit_move = move_id }
}

fn SkipHistory.note_moved_here(edit self, name: Text, move_id: Int) {
  if @unfit_move == move_id { _ = @unfit_files.add(name) }
}
