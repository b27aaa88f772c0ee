const hour = 3_600.0

expect factor(hour, 0s, 0s) == some(1.0)
expect factor(hour, 1h, 0s) == some(2.0)
expect factor(hour, 10h, 0s) == some(1_024.0)

// The correction runs to the middle of the count.
expect factor(hour, 50m, 20m) == some(2.0)

expect correct(10.0, 4.0) == 40.0
expect correct(0.0, 4.0) == 0.0
expect correct(-10.0, 4.0) == -10.0

test "the largest factor leaves room for the largest count" {
  largest = factor(hour, 900h, 0s) else panic("900 half-lives are allowed")
  expect correct(4e9, largest) < F64.max_value()
  expect factor(hour, 900h + 1s, 0s) is none
}

test "a later count never has a smaller factor" (minutes: u16, more: u16) {
  earlier = factor(24.0 * hour, 1m * minutes, 1m) else panic("that's under 50 half-lives")
  later = factor(24.0 * hour, 1m * minutes + 1m * more, 1m) else panic("that's under 100")
  expect 1.0 <= earlier <= later
}

test "the factor makes up for the decay during a count" {
  minutes = each(1..=60)
  decayed = 2.0.ln() * F64(minutes) / 60.0
  exact = decayed / (1.0 - (-decayed).exp())
  expect factor(hour, 0s, 1m * minutes) is some(found) and exact <= found <= exact * 1.021
}
