// Counting statistics: a wipe's net count, and the threshold that its background sets.

// A counter's register has 32 bits, and a million seconds is over eleven days. Within these limits
// a count times a counting time in milliseconds is exact.
pub type Counts = Int where 0 <= it <= 4_294_967_295
pub type Seconds = Decimal(3)
pub type CountingTime = Seconds where 0 <= it <= 1_000_000

// What the counter read for one vial, which is a wipe or a background.
pub data Count { counts: Counts, seconds: CountingTime }

pub fn Count.duration(self) -> Duration {
  claim result.micros() == @seconds.units * 1_000

  Duration.from_ms(@seconds.units)
}

// Whether the wipe counted at a higher rate than its background did.
pub spec fn is_above(wipe: Count, background: Count) -> Bool {
  wipe.counts * background.seconds.units > background.counts * wipe.seconds.units
}

// The wipe's counts, less what the background would have given in the same time.
pub fn net(wipe: Count, background: Count) -> F64 {
  proved require background.seconds > 0

  claim (result > 0.0) == is_above(wipe, background)

  // Adding the background's share back gives what the counter read.
  claim {
    share = F64(background.counts) * F64(wipe.seconds.units) / F64(background.seconds.units)
    (result + share - F64(wipe.counts)).abs() <= 1e-12 * (F64(wipe.counts) + share) + 1e-12
  }

  // Subtract in integers, so that equal rates give exactly zero. A rounding error could otherwise
  // be decay-corrected into a flag.
  excess = wipe.counts * background.seconds.units - background.counts * wipe.seconds.units
  divide(excess, background.seconds.units)
}

fn divide(numerator: Int, milliseconds: Int) -> F64 {
  proved require 1 <= milliseconds <= 1_000_000_000

  claim (result > 0.0) == (numerator > 0)

  F64(numerator) / F64(milliseconds)
}

// One clean wipe in twenty is more than this many standard deviations above its background.
const standard_deviations = 1.645

// Currie's critical level, in net counts, for a wipe that's counted for `wipe_time`.
pub fn threshold(background: Count, wipe_time: CountingTime) -> F64 {
  proved require background.seconds > 0

  claim result >= 0.0

  // A clean wipe's net count varies as its own counts do, and as the scaled background does.
  claim {
    scale = F64(wipe_time.units) / F64(background.seconds.units)
    variance = F64(background.counts) * scale + F64(background.counts) * scale * scale
    (result * result - 1.645 * 1.645 * variance).abs() <= 1e-12 * variance + 1e-12
  }

  ratio = F64(wipe_time.units) / F64(background.seconds.units)
  standard_deviations * (F64(background.counts) * ratio * (1.0 + ratio)).sqrt()
}
