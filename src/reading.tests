import ./samples { sealed }

const body = "time=2027-01-07T08:00:00Z\noxygen_ppb=12.5\nresidual_ppm=28\nflow_m3h=45\n"

test "a file whose checksum came from zlib is read" {
  found = parse(body + each("crc32=40f4ef76\n", "crc32=40F4EF76\n"))
  expect found.taken_at == time.parse("2027-01-07T09:00:00+01:00")
  expect (found.oxygen_ppb, found.residual_ppm, found.flow_m3h) == (12.5, 28, 45)
}

test "lines may end with CR LF" {
  file = sealed(body.replace("\n", "\r\n")).trim_end() + "\r\n"
  expect parse(file) == parse(sealed(body))
}

expect parse(sealed("\u{feff}" + body)) == parse(sealed(body))

test "every value is read back exactly" (oxygen: Measure, residual: Measure, flow: Measure) {
  found = parse(samples.file(Moment.epoch(), oxygen, residual, flow))
  expect (found.oxygen_ppb, found.residual_ppm, found.flow_m3h) == (oxygen, residual, flow)
}

test "a file that's cut off anywhere is half-written" {
  file = sealed(body)
  expect parse(file[..each(0..file.size)]) fails Defect.half_written
}

test "a flipped bit before the checksum line is caught" {
  var file = sealed(body).into_bytes()
  at = each(0..body.size)
  for bit in 0..8 {
    file[at] ^= 1 << bit
    expect parse(file) fails Defect.wrong_checksum
    file[at] ^= 1 << bit
  }
}

test "nothing may follow the checksum" {
  expect parse(sealed(body) + each("\n", "time=", body)) fails Defect.half_written
}

test "the checksum has a line of its own, with eight hex digits" {
  expect parse(sealed(body.trim_end())) fails Defect.wrong_lines
  expect parse(body + each("crc32=40f4ef7g\n", "crc32=+0f4ef76\n")) fails Defect.wrong_checksum
}

test "a right checksum doesn't excuse wrong contents" {
  expect parse(sealed(each("", body + body, body.replace("ppb", "ppm")))) fails Defect.wrong_lines
  expect parse(sealed(body.replace("Z", ""))) fails Defect.bad_time

  value = each("", "-0.1", "NaN", "1000000.001", "1.2345", "99999999999999999999")
  expect parse(sealed(body.replace("12.5", value))) fails Defect.bad_value
}

test "any bytes are either read or refused" (junk: List<u8>, text: Text) {
  expect parse(junk) fails Defect
  expect parse(sealed(text)) fails Defect
}
