import ./nuclides

const hour = 3_600.0

expect factor(hour, 0s, 0s) == some(1.0)
expect factor(hour, 1h, 0s) == some(2.0)
expect factor(hour, 10h, 0s) == some(1_024.0)

// Over one half-life, a wipe averages 1 / (2 ln 2) of the activity that it started with.
expect factor(hour, 1h, 1h)?.to_fixed(9) == "2.772588722"

expect correct(10.0, 4.0) == 40.0
expect correct(0.0, 4.0) == 0.0
expect correct(-10.0, 4.0) == -10.0

test "the largest factor leaves room for the largest count" {
  largest = factor(hour, 900h, 0s) else panic("900 half-lives are allowed")
  expect correct(4e9, largest) < F64.max_value()
  expect factor(hour, 900h + 1s, 0s) is none
}

test "a later count never has a smaller factor" (minutes: u16, more: u16) {
  earlier = factor(24.0 * hour, 1m * minutes, 1m) else panic("that's under 50 half-lives")
  later = factor(24.0 * hour, 1m * minutes + 1m * more, 1m) else panic("that's under 100")
  expect 1.0 <= earlier <= later
}

test "the limit on half-lives runs to the middle of the count" {
  expect factor(hour, 899h, 2h) is not none and factor(hour, 899h, 2h + 1ms) is none
  expect factor(hour, 0s, 1_800h) is not none and factor(hour, 0s, 1_800h + 1ms) is none
}

test "the factor makes up for the decay during a count" {
  minutes = each(1..=60)
  decayed = 2.0.ln() * F64(minutes) / 60.0
  exact = decayed / (1.0 - (-decayed).exp())
  expect factor(hour, 0s, 1m * minutes) is some(found) and found.is_near(exact, 1e-12)
}

test "the briefest counts of any nuclide have a factor of at least 1" {
  for known in nuclides.all {
    for milliseconds in 1..=1_000 {
      expect factor(known.half_life_seconds, 0s, 1ms * milliseconds) is some(found) and found >= 1.0
    }
  }
}

// 2 to the power of x, by doubling for its whole part and by square roots for its binary digits.
fn plain_power_of_two(x: F64) -> F64 {
  var power = 1.0, left = x
  while left >= 1.0 {
    power *= 2.0
    left -= 1.0
  }

  var root = 2.0
  for _ in 0..52 {
    root = root.sqrt()
    left *= 2.0
    if left >= 1.0 {
      power *= root
      left -= 1.0
    }
  }

  power
}

// The share of a wipe's activity that's left, on average, during a count of that many half-lives.
// A count's second half repeats its first on a smaller scale, so this needs no logarithm.
fn plain_average_activity(half_lives: F64) -> F64 {
  var average = 1.0, half = half_lives
  for _ in 0..64 {
    half /= 2.0
    average *= (1.0 + 1.0 / plain_power_of_two(half)) / 2.0
  }

  average
}

// The factor has to undo just the decay that took place, before the count and during it.
fn expect_plain_factor(half_life: HalfLife, delay_ms: Int, counting_ms: Int) {
  found = factor(half_life, 1ms * delay_ms, 1ms * counting_ms)
  if (F64(delay_ms) + F64(counting_ms) / 2.0) / 1_000.0 / half_life > 900.0 {
    expect found is none
    return
  }

  left = plain_average_activity(F64(counting_ms) / 1_000.0 / half_life)
    / plain_power_of_two(F64(delay_ms) / 1_000.0 / half_life)
  expect found is some(it) and (it * left - 1.0).abs() <= 1e-11
}

// The proofs don't know what `exp2` or `expm1` returns, so the next three tests check that.
test "each nuclide's factor doubles every half-life, from a microsecond to the last one allowed" {
  for known in nuclides.all {
    expect factor(known.half_life_seconds, 1us, 0s) is some(least) and least >= 1.0
    for half_lives in [0.0, 1e-6, 0.37, 1.0, 2.5, 10.01, 63.9, 512.3, 899.0, 900.1] {
      // No two times that can be read are further apart than 10,000 years.
      delay_ms = min(half_lives * known.half_life_seconds * 1_000.0, 3.2e14).to_int()
        else panic("that's a small number")
      expect_plain_factor(known.half_life_seconds, delay_ms, 60_000)
    }
  }
}

test "each nuclide's factor is right for counts from a millisecond to the longest" {
  for known in nuclides.all {
    for power in 0..=9 {
      for counting_ms in [10.pow(power), 10.pow(power) * 2 / 9 + 1] {
        expect_plain_factor(known.half_life_seconds, 0, counting_ms)
        expect_plain_factor(known.half_life_seconds, 3_600_000, counting_ms)
      }
    }
  }
}

test "any factor agrees with one that's worked out from square roots" (
  half_life_seconds: u16,
  delay_ms: u32,
  counting_ms: u16,
  is_long: Bool,
) {
  scale = if is_long { 15_000 } else { 1 }
  expect_plain_factor(1.0 + F64(half_life_seconds), delay_ms, scale * counting_ms)
}
