// README's limit and formula for the trim, as the claims state them. They're written apart from the
// code in trim.stet, and must call none of it, or one slip could change both.
part of trim

pub spec fn Trimming.allows(self, trim: Billionths) -> Bool {
  -billionths_in(@limit) <= trim.units <= billionths_in(@limit)
}

// README's formula for the new trim, in billionths. The gap is in thousandths.
pub spec fn Trimming.formula(self, trim: Billionths, gap: Int, elapsed: Duration) -> Int {
  micros_an_hour = 3_600_000_000
  exact = 1000 * @gain.units * gap * elapsed.micros()
  size = (2 * max(exact, -exact) + micros_an_hour) / (2 * micros_an_hour)
  moved = if exact < 0 { trim.units - size } else { trim.units + size }
  min(max(moved, -billionths_in(@limit)), billionths_in(@limit))
}
