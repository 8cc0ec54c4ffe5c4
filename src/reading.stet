// The format of the files that analyzers drop. README.md has an example.
import crc
import time

// Far more than any analyzer reports. The bound keeps the dose arithmetic exact.
pub type Measure = Thousandths where 0 <= it <= 1_000_000
pub type Thousandths = Decimal(3)

// Only `parse` makes one, so every Reading came from a whole file with the right checksum.
pub type Reading {
  pub readonly taken_at: Moment,
  pub readonly oxygen_ppb: Measure,
  pub readonly residual_ppm: Measure,
  pub readonly flow_m3h: Measure,
}

pub table Defect | message: LogLine {
  half_written   | "it's half-written: it doesn't end with a checksum line"
  wrong_checksum | "it fails its checksum"
  wrong_lines    | "its lines aren't time, oxygen_ppb, residual_ppm and flow_m3h"
  bad_time       | "its time isn't in RFC 3339 form"
  bad_value      | "a value isn't a number from 0 to 1000000 with at most three decimals"
}

const checksum_label = "crc32="
const checksum_digits = 8

// Whether `file` is its first `size` bytes, and then one whole line that has their CRC-32.
spec fn is_sealed_after(file: [u8], size: Int) -> Bool {
  0 <= size <= file.size - 15
    and file[size..size + 6] == "crc32="
    and file[size + 6..size + 14].parse_digits(16) is some(stated)
    and stated == crc.crc32_of(0, file[..size])
    and (file[size + 14..] == "\n" or file[size + 14..] == "\r\n")
}

spec fn checked_size(file: [u8]) -> Int {
  file.size - if file.ends_with("\r\n") { 16 } else { 15 }
}

// Whether the file is four lines, and then their checksum.
pub spec fn is_whole(file: [u8]) -> Bool {
  size = checked_size(file)
  is_sealed_after(file, size)
    and file[..size].ends_with("\n")
    and file[..size].line_list().size == 4
}

spec fn states_measure(line: [u8], label: [u8], value: Measure) -> Bool {
  line.strip_prefix(label) is some(rest)
    and rest.utf8() is some(number)
    and Thousandths.read(number) == value
}

// Whether `body` is the four lines that give this reading, after any byte order mark.
spec fn states(body: [u8], sample: Reading) -> Bool {
  lines = body.line_list()
  is_utf8(body)
    and lines.size == 4
    and (lines[0].strip_prefix("time=") else lines[0].strip_prefix("\u{feff}time=")) is some(stamp)
    and time.parse(stamp) == sample.taken_at
    and states_measure(lines[1], "oxygen_ppb=", sample.oxygen_ppb)
    and states_measure(lines[2], "residual_ppm=", sample.residual_ppm)
    and states_measure(lines[3], "flow_m3h=", sample.flow_m3h)
}

// Whether the reading is given by the very bytes that the file's checksum covers.
pub spec fn is_file_for(file: [u8], sample: Reading) -> Bool {
  is_whole(file) and states(file[..checked_size(file)], sample)
}

pub fn parse(file: [u8]) -> Reading {
  claim if succeeds { is_file_for(file, result) }
  claim every sample: Reading {
    if is_file_for(file, sample) { succeeds and result == sample }
  }

  claim never panics

  body = checked_body(file).utf8() else fail Defect.wrong_lines
  if not body.ends_with("\n") { fail Defect.wrong_lines }
  [taken_at, oxygen, residual, flow] = body.lines() else fail Defect.wrong_lines
  Reading {
    taken_at: time.parse(value_of(taken_at, "time=")) else fail Defect.bad_time,
    oxygen_ppb: parse_measure(value_of(oxygen, "oxygen_ppb=")),
    residual_ppm: parse_measure(value_of(residual, "residual_ppm=")),
    flow_m3h: parse_measure(value_of(flow, "flow_m3h=")),
  }
}

// Returns all that comes before the checksum line, if the checksum is right.
fn checked_body(file: [u8]) -> [u8] {
  claim if succeeds {
    is_sealed_after(file, result.size) and result == file[..result.size]
  }

  text = file.strip_suffix("\r\n") else file.strip_suffix("\n") else fail Defect.half_written
  body_size = text.size - checksum_label.size - checksum_digits
  if body_size < 0 { fail Defect.half_written }
  digits = text[body_size..].strip_prefix(checksum_label) else fail Defect.half_written
  stated = digits.parse_digits(16) else fail Defect.wrong_checksum

  body = text[..body_size]
  if stated != crc.crc32(0, body) { fail Defect.wrong_checksum }
  body
}

fn value_of(line: Str, label: Str) -> Str { line.strip_prefix(label) else fail Defect.wrong_lines }

fn parse_measure(text: Str) -> Measure {
  number = Thousandths.read(text) else fail Defect.bad_value
  Measure.of(number) else fail Defect.bad_value
}

// A good file that's cut off at any byte is refused. No luck with the checksum can save it, since
// it has too few lines.
pub proof fn cut_off_file_is_refused(file: [u8], size: Int) {
  require is_whole(file), 0 <= size < file.size

  claim not is_whole(file[..size])

  has_five_lines(file)
  if is_whole(file[..size]) { has_five_lines(file[..size]) }

  // The part that's lost has the last line's end.
  prove file == file[..size] + file[size..]
}

proof fn has_five_lines(file: [u8]) {
  require is_whole(file)

  claim file.count_of('\n') == 5 and file.ends_with("\n")

  size = checked_size(file)
  each_line_has_an_end(file[..size])

  // The checksum line has no line end but its last byte.
  prove every i in size..file.size - 1 { file[i] != '\n' }

  // So the file has the body's four, and that one.
  prove file == file[..size] + file[size..file.size - 1] + ['\n']
}

proof fn each_line_has_an_end(text: [u8]) {
  require text.size == 0 or text.ends_with("\n")
  decreases text.size

  claim text.line_list().size == text.count_of('\n')

  if text.size > 0 {
    end = text.find_or_end('\n')
    each_line_has_an_end(text[end + 1..])
  }
}
