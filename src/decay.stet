// Corrects a net count for the decay between a wipe's collection and its count.
import ./nuclides { HalfLife }

// Much past this, a corrected count would be too large for a float.
pub const max_half_lives = 900.0

// How many times more active a wipe was when it was collected than when it was counted.
pub type Factor = F64 where 1.0 <= it <= 1e272

// Returns the factor for a count that began `delay` after collection, or none if more than
// `max_half_lives` have passed.
//
// The wipe goes on decaying while it's counted, so this corrects from the middle of the count.
// That's never less than the exact correction, and is within about 2% of it for a count of up to
// one half-life.
pub fn factor(half_life: HalfLife, delay: Duration, counting_time: Duration) -> Factor? {
  proved require delay >= 0s and counting_time >= 0s

  half_lives = (delay + counting_time / 2).float_seconds() / half_life
  if half_lives > max_half_lives { return none }
  half_lives.exp2()
}

// A net count below zero is noise and not activity, and multiplying it would lower it, so it's left
// as it is.
pub fn correct(net: F64, by: Factor) -> F64 {
  require not net.is_nan()

  claim result >= net
  claim (result > 0.0) == (net > 0.0)

  if net > 0.0 { net * by } else { net }
}
