// Turns a paired wipe's counts into an activity, and judges that against its action level.
import ./counting { CountingTime }
import ./decision { Figures, Outcome, Wipe }

pub type Amount = Decimal(6)
pub type Efficiency = Amount where 0.0001 <= it <= 1       // in counts per decay
pub type Area = Amount where 1 <= it <= 10_000             // in cm²
pub type ActionLevel = Amount where 0 < it <= 100_000_000  // in dpm per 100 cm²

// What a measured form says about a wipe.
pub data Measure { efficiency: Efficiency, area: Area, action_level: ActionLevel }

pub type Finding = over | within | inconclusive

// `dpm` and `mda` are in dpm per 100 cm², at collection. The MDA, or minimum detectable activity,
// is the least that the wipe's count would reliably detect.
pub data Activity { dpm: F64, bq_per_cm2: F64, mda: F64, finding: Finding }

// The dpm per 100 cm² that one count stands for.
fn Measure.scale(self, seconds: CountingTime) -> F64 {
  proved require seconds > 0

  claim 1e-7 <= result <= 1e11

  // That activity, on that area, gives one count in that time.
  claim {
    decays_a_minute = result * F64(@area) / 100.0
    (decays_a_minute * F64(seconds) / 60.0 * F64(@efficiency) - 1.0).abs() <= 1e-12
  }

  60.0 / F64(seconds) / F64(@efficiency) * 100.0 / F64(@area)
}

// Whether `activity` is what the rules give a wipe with this outcome. The claims on `judge` and the
// rule on saved results both check against this, so keep it apart from `judge`.
pub fn Measure.gives(self, wipe: Wipe, outcome: Outcome, activity: Activity?) -> Bool {
  match outcome {
    :unpaired(_) => activity is none
    :flagged(figures) | :cleared(figures) => {
      activity is some(found)
        and @has_figures(wipe.count.seconds, figures, found)
        and @has_finding(figures, found)
    }
  }
}

fn Measure.has_figures(self, seconds: CountingTime, figures: Figures, activity: Activity) -> Bool {
  seconds > 0
    and activity.dpm == figures.corrected_net * @scale(seconds)
    and activity.bq_per_cm2 == activity.dpm / 6_000.0
    and activity.mda == (2.71 + 2.0 * figures.threshold) * figures.decay_factor * @scale(seconds)
}

fn Measure.has_finding(self, figures: Figures, activity: Activity) -> Bool {
  level = F64(@action_level)
  (activity.finding == :over) == (activity.dpm > level and figures.net > figures.threshold)
    and (activity.finding == :within) == (activity.dpm <= level and activity.mda <= level)
}

// A dpm is 1/60 Bq, and it's spread over 100 cm².
const dpm_per_bq_per_cm2 = 6_000.0

// Returns none for a wipe that's unpaired.
pub fn Measure.judge(self, wipe: Wipe, outcome: Outcome) -> Activity? {
  proved require wipe.deserves(outcome)

  claim @gives(wipe, outcome, result)

  // No surface is called contaminated for noise that the decay correction has multiplied.
  claim if result is some(found) and found.finding == :over {
    outcome is :flagged(figures) and figures.net > figures.threshold
  }

  // No surface passes on a count that was too late or too short to show anything. Had it been at
  // its action level, its wipe would have counted more than the threshold.
  claim if result is some(found) and found.finding == :within {
    outcome is :flagged(figures) | :cleared(figures)
      and figures.threshold * figures.decay_factor * @scale(wipe.count.seconds)
        <= F64(@action_level)
  }

  proof decision.deserved_figures(wipe, outcome)
  :flagged(figures) | :cleared(figures) = outcome else return none
  (scale, level) = (@scale(wipe.count.seconds), F64(@action_level))
  dpm = figures.corrected_net * scale

  // Currie's detection limit at 95%, in net counts.
  detection_limit = 2.71 + 2.0 * figures.threshold
  mda = detection_limit * figures.decay_factor * scale
  Activity {
    dpm,
    bq_per_cm2: dpm / dpm_per_bq_per_cm2,
    mda,
    finding: if dpm > level and figures.net > figures.threshold {
      :over
    } else if dpm <= level and mda <= level {
      :within
    } else {
      :inconclusive
    },
  }
}
