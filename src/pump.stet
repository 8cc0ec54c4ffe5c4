// The pump's limits, and the one way that a rate moves within them.
import ./dose { Rate }

pub data Limits { min_rate: Rate, max_rate: Rate, safe_rate: Rate, max_step: Rate }
  where min_rate <= safe_rate <= max_rate and max_step > 0

pub spec fn Limits.allows(self, rate: Rate) -> Bool { @min_rate <= rate <= @max_rate }

pub spec fn distance(a: Rate, b: Rate) -> Int { max(a.units - b.units, b.units - a.units) }

pub spec fn Limits.is_within_cap(self, from: Rate, to: Rate) -> Bool {
  distance(from, to) <= @max_step.units
}

// Returns the rate within the pump's limits that's closest to `wanted`.
pub fn Limits.nearest(self, wanted: Rate) -> Rate {
  claim @allows(result)
  claim every other: Rate {
    if @allows(other) { distance(result, wanted) <= distance(other, wanted) }
  }

  min(max(wanted, @min_rate), @max_rate)
}

// Returns the rate after one step toward `target`, which goes as far as the cap lets it.
pub fn Limits.step_toward(self, from: Rate, target: Rate) -> Rate {
  claim @is_within_cap(from, result)
  claim min(from, target) <= result <= max(from, target)
  claim distance(result, target) == max(distance(from, target) - @max_step.units, 0)

  if target >= from {
    from + min(target - from, @max_step)
  } else {
    from - min(from - target, @max_step)
  }
}

// The limits and the cap never turn a call for more sulfite into a lower command.
pub proof fn wanting_more_never_gets_less(limits: Limits, from: Rate, less: Rate, more: Rate) {
  require less <= more

  claim limits.step_toward(from, limits.nearest(less))
    <= limits.step_toward(from, limits.nearest(more))
}
