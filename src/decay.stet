// Corrects a net count for the decay between a wipe's collection and its count.
import ./nuclides { HalfLife }

// Much past this, a corrected count would be too large for a float.
pub const max_half_lives = 900.0

// How many times more active a wipe was when it was collected than when it was counted.
pub type Factor = F64 where 1.0 <= it <= 1e272

// Returns the factor for a count that began `delay` after collection, or none if more than
// `max_half_lives` have passed by the middle of the count.
pub fn factor(half_life: HalfLife, delay: Duration, counting_time: Duration) -> Factor? {
  proved require delay >= 0s and counting_time >= 0s

  claim (result is none) == (half_lives_in(delay + counting_time / 2, half_life) > 900.0)
  claim if result is some(found) {
    found
      == half_lives_in(delay, half_life).exp2()
        * factor_during_count(half_lives_in(counting_time, half_life))
  }

  if half_lives_in(delay + counting_time / 2, half_life) > max_half_lives { return none }
  before_count = half_lives_in(delay, half_life).exp2()
  before_count * factor_during_count(half_lives_in(counting_time, half_life))
}

fn half_lives_in(time: Duration, half_life: HalfLife) -> F64 {
  proved require time >= 0s

  claim result >= 0.0

  // That many half-lives last that long, to within a microsecond. A Duration stops at 36,000 years,
  // but no Moment is over 18,000 years before 1970, and a wipe isn't counted in the future.
  claim {
    seconds = F64(time.micros()) / 1e6
    if seconds <= 1e12 {
      (result * half_life - seconds).abs() <= 1e-12 * seconds + 1e-6
    }
  }

  time.float_seconds() / half_life
}

// A wipe goes on decaying while it's counted. This is its activity at the start of a count of that
// many half-lives, over its average during the count.
fn factor_during_count(half_lives: F64) -> F64 {
  if half_lives == 0.0 { return 1.0 }
  x = half_lives * 2.0.ln()

  // Subtracting e^-x from 1 would lose every digit for a short count of a long-lived nuclide.
  x / -(-x).expm1()
}

// A net count below zero is noise and not activity, and multiplying it would lower it, so it's left
// as it is.
pub fn correct(net: F64, by: Factor) -> F64 {
  require not net.is_nan()

  claim result == if net > 0.0 { net * by } else { net }
  claim result >= net
  claim (result > 0.0) == (net > 0.0)

  if net > 0.0 { net * by } else { net }
}
