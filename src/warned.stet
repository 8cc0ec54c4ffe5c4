// The files that have been warned of as too large, or as pipes. Such a file may be the program's
// own log, and then a warning for each write would be followed by another write, without end.

pub shared port Warned = WarnedFiles { add, forget, forget_all, move_away, move_here }

// `moving` is the ID of the last rename that took one of the names away.
pub type WarnedFiles { names: Set<Text> = Set(), moving: Int? = none }

pub fn WarnedFiles.new() -> WarnedFiles { WarnedFiles {} }

// Returns whether the file is new here, and so needs its warning.
fn WarnedFiles.add(edit self, name: Text) -> Bool { @names.add(name) }

fn WarnedFiles.forget(edit self, name: Text) { _ = @names.swap_remove(name) }

fn WarnedFiles.forget_all(edit self) { @names.clear() }

// A file that's renamed, as a log is when it's rotated, is still the one that was warned of.
fn WarnedFiles.move_away(edit self, name: Text, move_id: Int) {
  if @names.swap_remove(name) { @moving = move_id }
}

fn WarnedFiles.move_here(edit self, name: Text, move_id: Int) {
  if @moving == move_id { _ = @names.add(name) }
}
