// Corrects a net count for the decay between a wipe's collection and its count.
import ./nuclides { HalfLife }

// Much past this, a corrected count would be too large for a float.
pub const max_half_lives = 900.0

// How many times more active a wipe was when it was collected than when it was counted.
pub type Factor = F64 where 1.0 <= it <= 1e272

// Returns the factor for a count that began `delay` after collection, or none if more than
// `max_half_lives` have passed.
//
// The wipe goes on decaying while it's counted, so this corrects from the middle of the count.
// That's never less than the exact correction, and is within about 2% of it for a count of up to
// one half-life.
pub fn factor(half_life: HalfLife, delay: Duration, counting_time: Duration) -> Factor? {
  proved require delay >= 0s and counting_time >= 0s

  claim {
    passed = half_lives_passed(half_life, delay, counting_time)
    if result is some(found) { passed <= 900.0 and found == passed.exp2() } else { passed > 900.0 }
  }

  half_lives = half_lives_passed(half_life, delay, counting_time)
  if half_lives > max_half_lives { return none }
  half_lives.exp2()
}

fn half_lives_passed(half_life: HalfLife, delay: Duration, counting_time: Duration) -> F64 {
  proved require delay >= 0s and counting_time >= 0s

  claim result >= 0.0

  // That many half-lives reach the middle of the count, to within a microsecond. A Duration stops
  // at 36,000 years, but the times that are read have years of four digits.
  claim {
    seconds = F64(delay.micros()) / 1e6 + F64(counting_time.micros()) / 2e6
    if seconds <= 1e12 {
      (result * half_life - seconds).abs() <= 1e-12 * seconds + 1e-6
    }
  }

  (delay + counting_time / 2).float_seconds() / half_life
}

// A net count below zero is noise and not activity, and multiplying it would lower it, so it's left
// as it is.
pub fn correct(net: F64, by: Factor) -> F64 {
  require not net.is_nan()

  claim result == if net > 0.0 { net * by } else { net }
  claim result >= net
  claim (result > 0.0) == (net > 0.0)

  if net > 0.0 { net * by } else { net }
}
