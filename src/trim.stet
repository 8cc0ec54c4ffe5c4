// The part of the dose that's learned, which makes up for losses that the formula doesn't know
// about.
import ./dose { Billionths, Trim }
import ./reading { Thousandths }

pub type TrimLimit = Thousandths where 0 <= it <= 100

pub data Trimming { limit: TrimLimit }

// A trim's units are billionths, and its limit's are thousandths.
pub spec fn Trimming.allows(self, trim: Billionths) -> Bool {
  -1_000_000 * @limit.units <= trim.units <= 1_000_000 * @limit.units
}

fn Trimming.largest(self) -> Trim { Billionths.units(@limit.units * 1_000_000) }

// Returns the trim within the limit that's closest to `wanted`.
pub fn Trimming.nearest(self, wanted: Billionths) -> Trim {
  claim @allows(result)
  claim if @allows(wanted) {
    result == wanted
  } else {
    result.units == wanted.units.sign() * 1_000_000 * @limit.units
  }

  min(max(wanted, -@largest()), @largest())
}
