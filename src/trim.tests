const slow = Trimming { limit: 2, gain: 0.001, idle_flow: 0 }

expect slow.adjusted(0.5, 2, 30m) == 0.501
expect slow.adjusted(0.5, -2, 30m) == 0.499

// In 9 seconds the change is 2.5 billionths. It's the change that's rounded, and not the sum.
expect slow.adjusted(0, 0.001, 9s) == 0.000000003
expect slow.adjusted(1, -0.001, 9s) == 0.999999997
expect slow.adjusted(-1, 0.001, 9s) == -0.999999997
expect slow.adjusted(0, -0.001, 9s - 1us) == -0.000000002

test "the largest change stops at the limit, and doesn't overflow" {
  extreme = Trimming { limit: 100, gain: 10, idle_flow: 0 }
  expect extreme.adjusted(-100, 1_000_000, forever) == 100
  expect extreme.adjusted(100, -1_000_000, forever) == -100
}
