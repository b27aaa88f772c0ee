import ./counting { Count, Counts }
import ./decision

const usual = Measure { efficiency: 0.25, area: 100, action_level: 2_000 }

// A wipe that doesn't decay at all, so its figures can tie. Under `usual` a count is 4 dpm per
// 100 cm², and the background sets a threshold of 23.26 and an MDA of 196.95.
fn wipe_of(counts: Counts) -> Wipe {
  Wipe {
    half_life: 1e18,
    collected_at: Moment.epoch(),
    counted_at: Moment.epoch(),
    count: Count { counts, seconds: 60 },
    background: Count { counts: 100, seconds: 60 },
  }
}

fn activity_of(wipe: Wipe, measure: Measure = usual) -> Activity? {
  measure.judge(wipe, decision.decide(wipe))
}

fn finding_at(action_level: ActionLevel, wipe: Wipe) -> Finding? {
  activity_of(wipe, Measure { ..usual, action_level })?.finding
}

test "counts are scaled by the time, the efficiency and the area" {
  wipe = Wipe { ..wipe_of(0), count: Count { counts: 500, seconds: 120 } }
  expect activity_of(wipe, Measure { ..usual, efficiency: 0.5, area: 25 }) is some(found)
    and (found.dpm, found.bq_per_cm2, found.mda.to_fixed(2)) == (1_200.0, 0.2, "333.19")
  expect activity_of(wipe_of(90))?.dpm == -40.0
}

test "an activity that only equals the action level is within it" {
  expect finding_at(2_000, wipe_of(600)) == :within
  expect finding_at(1_999.999999, wipe_of(600)) == :over
}

test "a wipe is within its action level only if its MDA is, before any rounding" {
  expect finding_at(196.950505, wipe_of(each(31, 100, 140))) == :within
  expect finding_at(196.950504, wipe_of(each(31, 100, 140))) == :inconclusive

  silent = Wipe { ..wipe_of(0), background: Count { counts: 0, seconds: 60 } }
  expect finding_at(10.84, silent) == :within and finding_at(10.839999, silent) == :inconclusive
}

test "a wipe is over its action level only if it was over the threshold as it was counted" {
  late = Wipe { ..wipe_of(123), half_life: 3_600.0, counted_at: Moment.epoch() + 10h }
  expect decision.decide(late) is :flagged(_) and finding_at(2_000, late) == :inconclusive
  expect finding_at(2_000, Wipe { ..late, count: Count { counts: 124, seconds: 60 } }) == :over
}

expect activity_of(Wipe { ..wipe_of(9_000), background: none }) is none
expect activity_of(wipe_of(0)) is none

fn Activity.is_finite(self) -> Bool { [@dpm, @bq_per_cm2, @mda].all(n => n.is_finite()) }

test "the most extreme wipes get figures that JSON can hold" {
  count = Count { counts: each(0, 4_294_967_295), seconds: each(0.001, 1_000_000) }
  background = Count { counts: each(0, 4_294_967_295), seconds: each(0.001, 1_000_000) }
  wipe = Wipe {
    half_life: 3_600.0,
    collected_at: Moment.epoch(),
    counted_at: Moment.epoch() + 900h - count.duration() / 2,
    count,
    background,
  }

  judged = activity_of(wipe, Measure { efficiency: 0.0001, area: 1, action_level: 0.000001 })

  // In these cases the background's share is billions of counts more than the wipe had.
  if background.counts > 0
      and (count.seconds > background.seconds
        or (count.seconds == background.seconds and count.counts == 0)) {
    expect judged is none
  } else {
    expect judged is some(found) and found.is_finite() and found.finding != :within
  }
}

test "any wipe that's judged gets figures that JSON can hold" (wipe: Wipe, measure: Measure) {
  found = activity_of(wipe, measure) catch _ { return }
  expect (found is some(activity) and activity.is_finite()) == wipe.deserves_figures()
}
