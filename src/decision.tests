import ./counting { Counts }

// A wipe with a half-life of an hour, whose background sets a threshold of 23.26.
fn wipe_of(counts: Counts, delay: Duration = 0s) -> Wipe {
  Wipe {
    half_life: 3_600.0,
    collected_at: Moment.epoch(),
    counted_at: Moment.epoch() + delay,
    count: Count { counts, seconds: 60 },
    background: Count { counts: 100, seconds: 60 },
  }
}

expect decide(wipe_of(124)) is :flagged(_)
expect decide(wipe_of(123)) is :cleared(_)

test "decay correction flags a wipe that's under the threshold by the time it's counted" {
  expect decide(wipe_of(112, 59m + 30s)) is :flagged(figures)
    and [figures.net, figures.decay_factor, figures.corrected_net].map(n => n.to_fixed(9))
      == ["12.000000000", "1.999988878", "23.999866541"]
  expect decide(wipe_of(111, 59m + 30s)) is :cleared(_)
}

test "a wipe at or a little under its background is cleared, however late it's counted" {
  expect decide(wipe_of(100, 800h)) is :cleared(level) and level.corrected_net == 0.0
  expect decide(wipe_of(90, 800h)) is :cleared(under) and under.corrected_net == -10.0
}

test "a count that only equals the threshold is cleared" {
  silent = Count { counts: 0, seconds: 60 }
  expect decide(Wipe { ..wipe_of(0), background: silent }) is :cleared(_)
  expect decide(Wipe { ..wipe_of(1), background: silent }) is :flagged(_)
}

test "a wipe that's exactly three thresholds below its background is cleared" {
  high = Count { counts: 20_000, seconds: 60 }
  expect decide(Wipe { ..wipe_of(19_013), background: high }) is :cleared(tie)
    and (tie.net, tie.threshold) == (-987.0, 329.0)
  expect decide(Wipe { ..wipe_of(19_012), background: high }) is :unpaired(:background_too_high)
}

test "how late a wipe is counted doesn't change whether its background is too high" {
  delay = each(0s, 800h)
  expect decide(wipe_of(31, delay)) is :cleared(_)
  expect decide(wipe_of(30, delay)) is :unpaired(:background_too_high)
}

test "a wipe with no background, or no counting time, is unpaired however hot it is" {
  (hot, untimed) = (wipe_of(1_000_000), Count { counts: 1_000_000, seconds: 0 })
  expect decide(Wipe { ..hot, background: none }) is :unpaired(:no_background)
  expect decide(Wipe { ..hot, count: untimed }) is :unpaired(:zero_counting_time)
  expect decide(Wipe { ..hot, background: untimed }) is :unpaired(:zero_background_time)
}

test "a wipe that's unpaired for several reasons is given the first" {
  untimed = Count { counts: 5, seconds: 0 }
  wipe = Wipe { ..wipe_of(0), count: untimed }
  expect decide(Wipe { ..wipe, background: none }) is :unpaired(:no_background)
  expect decide(Wipe { ..wipe, background: untimed }) is :unpaired(:zero_counting_time)
  expect decide(Wipe { ..wipe_of(0), background: untimed }) is :unpaired(:zero_background_time)
}

test "a wipe that was counted before it was collected is refused, even if it's unpaired" {
  early = wipe_of(100, -1us)
  expect decide(early) fails :counted_before_collected
  expect decide(Wipe { ..early, background: none }) fails :counted_before_collected
}

expect decide(wipe_of(100, 900h)) fails :too_decayed
expect decide(wipe_of(0, 900h)) fails :too_decayed

test "any wipe is refused or gets figures that JSON can hold" (wipe: Wipe) {
  outcome = decide(wipe) catch _ { return }
  if outcome is :flagged(figures) | :cleared(figures) {
    expect [figures.net, figures.corrected_net, figures.threshold].all(
      n => n.abs() <= F64.max_value()
    )
  }
}
