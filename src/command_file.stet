// The file that the pump controller reads. The next run carries on from it too, so one atomic save
// keeps the rate, the trim and the reading behind them in step. The only other thing that's
// remembered between runs is the time of the last step, which pace.stet keeps.
import io
import json { Json }
import ./dose { Billionths, Rate }

// What the pump is told, and the latest reading that has gone into it.
pub data Command {
  strokes_per_minute: Rate,
  latest_reading: Moment? = none,  // Its date, by the analyzer's clock.
  received_at: Moment? = none,     // When it arrived, by this machine's.
  trim_mg_l: Billionths = 0,       // One that's loaded may be beyond any limit, and is cut to it.
}

pub Command is Json {
  is_saved = true
  omits_defaults = true
}

pub fn path_in(folder: Path) -> Path { "{folder}/command.json" }

// Returns none if there's no such file. A damaged one is a failure, since the pump's rate is then
// unknown, and so is the size of any step from it.
pub fn load(folder: Path) -> Command? {
  claim before io.read(path, _) { path == path_in(folder) }
  claim if succeeds {
    if result is some(command) {
      last io.read returned contents and json.decode_saved<Command>(contents) == command
    } else {
      io.read failed io.Error { reason: :missing, .. }
    }
  }

  saved = io.read(path_in(folder)) catch io.Error { reason: :missing, .. } { return none }
  json.decode_saved<Command>(saved)
}

pub fn save(folder: Path, command: Command) {
  // An atomic, durable save is the only write, and what it writes is what `load` reads back.
  claim never uses files except [io.save]
  claim before io.save(path, contents, durable) {
    path == path_in(folder)
      and durable
      and json.try_decode<Command>(contents) == command
      and json.decode_saved<Command>(contents) == command
  }

  claim succeeds == io.save returned _

  io.save(path_in(folder), json.encode(command))
}
