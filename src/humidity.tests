fn verdict(percent: F64, age: Duration?, round_trip: Duration) -> Verdict {
  asked_at = MonotonicTime.distant_past() + 10_000h
  reading = Reading { percent, age, asked_at, received_at: asked_at + round_trip }
  Range { low: 45.0, high: 55.0 }.judge(reading, 2m)
}

test "both ends of the range are safe" {
  expect verdict(each(45.0, 50.0, 55.0), 0s, 0s) == :safe
  expect verdict(each(-999.0, 0.0, 44.99, 55.01, 100.4), 0s, 0s) == :out_of_range
}

test "a safe reading has to be fresh, counting the time that it took to arrive" {
  expect verdict(50.0, 2m, 0s) == :safe
  expect verdict(50.0, 2m, 1ms) == :unknown
  expect verdict(50.0, each(121s, 1_000_000h, -1s), 0s) == :unknown
  expect verdict(50.0, none, 0s) == :unknown
}

test "a reading that's out of range counts at any age" {
  expect verdict(70.0, each(121s, 1_000_000h, -1s), 0s) == :out_of_range
  expect verdict(70.0, none, 0s) == :out_of_range
}

test "only a reading beyond a danger limit that's set is dangerous" {
  both = Danger { below: 35.0, above: 65.0 }
  expect both.includes(each(-999.0, 34.9, 65.1, 100.4))
  expect not both.includes(each(35.0, 50.0, 65.0))
  expect not Danger { below: 35.0 }.includes(100.4) and not Danger { above: 65.0 }.includes(-999.0)
}
