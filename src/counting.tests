fn count(counts: Counts, seconds: CountingTime) -> Count { Count { counts, seconds } }

expect net(count(130, 60), count(100, 60)) == 30.0
expect net(count(130, 60), count(1_000, 600)) == 30.0
expect net(count(90, 60), count(100, 60)) == -10.0
expect net(count(10, 0.5), count(4, 1)) == 8.0

// In floats, 49 * (1 / 49) is less than 1.
expect net(count(1, 1), count(49, 49)) == 0.0

expect net(count(4_294_967_295, 1_000_000), count(0, 1_000_000)).round() == 4_294_967_295.0

// With equal counting times, it's the familiar 2.33 times the background's square root.
expect threshold(count(100, 60), 60).to_fixed(2) == "23.26"

// A longer background is better known, so the threshold is lower.
expect threshold(count(1_000, 600), 60).to_fixed(2) == "17.25"
expect threshold(count(0, 60), 60) == 0.0

test "a net count is the difference of the rates, over the wipe's time" (
  wipe: Count,
  background: Count,
) {
  if wipe.seconds == 0 or background.seconds == 0 { return }
  (wipe_time, background_time) =
    (wipe.duration().float_seconds(), background.duration().float_seconds())
  expected = (F64(wipe.counts) / wipe_time - F64(background.counts) / background_time) * wipe_time
  expect (net(wipe, background) - expected).abs() <= 1e-12 * (F64(wipe.counts) + expected.abs())
}
