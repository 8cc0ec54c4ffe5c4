// README's rules for the timeout and for learning, as the claims state them. They're written apart
// from the code in controller.stet, and must call none of it, or one slip could change both. They
// do use `wanted_rate`, which is proved to match dose_spec.stet.
part of controller

pub spec fn is_later(taken_at: Moment, than: Moment?) -> Bool {
  if than is some(other) { taken_at > other } else { true }
}

// Whether the timeout counts from the saved reading's arrival, or from its date if that's all that
// was saved. If there's no telling how long ago that was, it has run out already.
pub spec fn Controller.keeps_timeout(self, saved: Command, now: Now) -> Bool {
  if (saved.received_at else saved.latest_reading) is some(since) and since <= now.wall {
    @stale_at == now.monotonic + (@settings.stale_after - (now.wall - since))
  } else {
    @stale_at <= now.monotonic
  }
}

// Whether `next`, which follows `was` on this reading, has the trim that README's rules give.
pub spec fn Settings.teaches(self, was: Command, sample: Reading, next: Command) -> Bool {
  gap = @dosing.setpoint_ppm.units - sample.residual_ppm.units
  wanted = @dosing.wanted_rate(sample, Trim(was.trim_mg_l))
  rate = next.strokes_per_minute
  if was.latest_reading is some(previous)
      and sample.taken_at - previous <= @stale_after
      and sample.flow_m3h > @trimming.idle_flow
      and @dosing.allows(min(@dosing.formula(sample, was.trim_mg_l), @dosing.formula(sample, 0)))
      and (if gap > 0 {
        wanted <= rate < @limits.max_rate
          and @dosing.has_room_above(@dosing.formula(sample, was.trim_mg_l))
      } else {
        @limits.min_rate < rate <= wanted
      }) {
    next.trim_mg_l.units == @trimming.formula(was.trim_mg_l, gap, sample.taken_at - previous)
  } else {
    next.trim_mg_l == was.trim_mg_l
  }
}
