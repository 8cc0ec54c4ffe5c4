// Makes reading files for the tests, as an analyzer would.
import crc
import ./reading { Measure, Reading }

pub fn sealed(body: Str) -> Text { "{body}crc32={crc.crc32(0, body).hex(8)}\n" }

pub fn file(taken_at: Moment, oxygen: Measure, residual: Measure, flow: Measure) -> Text {
  sealed("time={taken_at}\noxygen_ppb={oxygen}\nresidual_ppm={residual}\nflow_m3h={flow}\n")
}

pub fn sample(taken_at: Moment, oxygen: Measure, residual: Measure, flow: Measure) -> Reading {
  reading.parse(file(taken_at, oxygen, residual, flow)) catch e { panic("a sample is valid: {e}") }
}
