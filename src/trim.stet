// The part of the dose that's learned, which makes up for losses that the formula doesn't know
// about.
import ./dose { Billionths, Gap, Trim }
import ./reading { Measure, Thousandths }

pub type TrimLimit = Thousandths where 0 <= it <= 100
pub type TrimGain = Thousandths where 0 <= it <= 10

pub data Trimming {
  limit: TrimLimit,
  gain: TrimGain,      // The mg/L that's learned in an hour for each ppm of gap.
  idle_flow: Measure,  // Nothing is learned at or below this flow.
}

// A trim's units are billionths, and its limit's are thousandths.
pub spec fn Trimming.allows(self, trim: Billionths) -> Bool {
  -1_000_000 * @limit.units <= trim.units <= 1_000_000 * @limit.units
}

fn Trimming.largest(self) -> Trim { Billionths.units(@limit.units * 1_000_000) }

pub fn Trimming.is_at_limit(self, trim: Trim) -> Bool { trim.abs() == @largest() }

// Returns the trim within the limit that's closest to `wanted`.
pub fn Trimming.nearest(self, wanted: Billionths) -> Trim {
  claim @allows(result)
  claim if @allows(wanted) {
    result == wanted
  } else {
    result.units == wanted.units.sign() * 1_000_000 * @limit.units
  }

  min(max(wanted, -@largest()), @largest())
}

// Returns the trim after `gap` has lasted for `elapsed`.
pub fn Trimming.adjusted(self, trim: Trim, gap: Gap, elapsed: Duration) -> Trim {
  // The gain times the gap is in millionths an hour, which is billionths in 3.6 seconds.
  change = (i128(@gain.units) * gap.units * elapsed.micros()).div_round(3_600_000, :half_up)
    else panic("the divisor isn't 0")
  largest = @largest().units
  Billionths.units(Int((trim.units + change).clamp(-largest, largest)))
}
