const limits = Limits { min_rate: 5, max_rate: 120, safe_rate: 30, max_step: 10 }

expect limits.nearest(0) == 5
expect limits.nearest(47.3) == 47.3
expect limits.nearest(9000) == 120

expect limits.step_toward(30, 40.1) == 40
expect limits.step_toward(30, 40) == 40
expect limits.step_toward(30, 30) == 30
expect limits.step_toward(30, 27.5) == 27.5
expect limits.step_toward(30, 5) == 20
