// The part of the dose that's learned, which makes up for losses that the formula doesn't know
// about.
part trim_spec

import ./dose { Billionths, Gap, Trim, billionths_in, to_billionths }
import ./reading { Measure, Thousandths }

pub type TrimLimit = Thousandths where 0 <= it <= 100
pub type TrimGain = Thousandths where 0 <= it <= 10

pub data Trimming {
  limit: TrimLimit,
  gain: TrimGain,      // The mg/L that's learned in an hour for each ppm of gap.
  idle_flow: Measure,  // Nothing is learned at or below this flow.
}

fn Trimming.largest(self) -> Trim { to_billionths(@limit) }

pub fn Trimming.is_at_limit(self, trim: Trim) -> Bool { trim.abs() == @largest() }

// Returns the trim within the limit that's closest to `wanted`.
pub fn Trimming.nearest(self, wanted: Billionths) -> Trim {
  claim @allows(result)
  claim if @allows(wanted) {
    result == wanted
  } else {
    result.units == wanted.units.sign() * billionths_in(@limit)
  }

  min(max(wanted, -@largest()), @largest())
}

// Returns the trim after `gap` has lasted for `elapsed`.
pub fn Trimming.adjusted(self, trim: Trim, gap: Gap, elapsed: Duration) -> Trim {
  claim result.units == @formula(trim, gap.units, elapsed)
  claim never panics

  // The gain times the gap is in millionths an hour, which is billionths in 3.6 seconds.
  change = (i128(@gain.units) * gap.units * elapsed.micros()).div_round(3_600_000, :half_up)
    else panic("the divisor isn't 0")
  largest = @largest().units
  Billionths.units(Int((trim.units + change).clamp(-largest, largest)))
}
