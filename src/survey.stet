// Decides every wipe in a counter file.
import ./activity { Activity, Finding, Measure }
import ./collection { Collection }
import ./counter_file { CounterFile, WipeRow }
import ./counting
import ./decay
import ./decision { Outcome, Undecidable, Wipe }
import ./nuclides
import ./refusal { Refusal }

// This is stored, and has all that the decision was made from, so that it can be checked later even
// if a half-life is revised.
pub data WipeResult {
  id: Text,
  surface: Text,
  nuclide: Text,
  background_id: Text?,
  wipe: Wipe,
  outcome: Outcome,

  // Every wipe of a measured form has a measure, and the paired ones have an activity too.
  measure: Measure? = none,
  activity: Activity? = none,
}

pub fn WipeResult.is_flagged(self) -> Bool { @outcome is :flagged(_) }
pub fn WipeResult.is_unpaired(self) -> Bool { @outcome is :unpaired(_) }
pub fn WipeResult.has_finding(self, finding: Finding) -> Bool { @activity?.finding == finding }

// What the form said about this wipe, beside the file.
pub fn WipeResult.fields(self) -> (Text, Text, Moment, Measure?) {
  (@surface, @nuclide, @wipe.collected_at, @measure)
}

// Whether this result follows from what it records, and from today's half-lives.
pub fn WipeResult.is_sound(self) -> Bool {
  // No surface passes on a background that counted far more than its wipe did. Only sound results
  // are saved, so this holds for every route. The limit is written out here on purpose, so that a
  // slip in the decision's own can't change it.
  claim if result and (@outcome is :cleared(_) or @has_finding(:within)) {
    @wipe.background is some(background)
      and background.seconds > 0
      and counting.net(@wipe.count, background)
        >= -3.0 * counting.threshold(background, @wipe.count.seconds)
  }

  @wipe.deserves(@outcome)
    and nuclides.all.any(known => {
      known.symbol == @nuclide and known.half_life_seconds == @wipe.half_life
    })
    and (@background_id is not none or @wipe.background is none)
    and @deserves_activity()
}

fn WipeResult.deserves_activity(self) -> Bool {
  measure = @measure else return @activity is none
  measure.gives(@wipe, @outcome, @activity)
}

// `collections` has one for each of the file's wipes, in the same order. `now` is the desk's clock.
pub fn assess(file: CounterFile, collections: [Collection], now: Moment) -> List<WipeResult> {
  require collections.size == file.wipes.size

  claim succeeds == every i, row in file.wipes {
    not is_in_future(row, now) and wipe_in(file, row, collections[i]).is_decidable()
  }

  claim if succeeds {
    result.size == file.wipes.size
      and every i in 0..result.size { result[i].is_for(file, file.wipes[i], collections[i]) }
  }

  claim if succeeds and every collected in collections { nuclides.all.has(collected.nuclide) } {
    every wipe in result { wipe.is_sound() }
  }

  var results = List<WipeResult>()
  for i, row in file.wipes { results.push(assess_wipe(file, row, collections[i], now)) }
  results
}

// Whether this is the right result for that row of the file.
spec fn WipeResult.is_for(self, file: CounterFile, row: WipeRow, collected: Collection) -> Bool {
  @id == row.id
    and @surface == collected.surface
    and @nuclide == collected.nuclide.symbol
    and @background_id == row.background
    and identical(@wipe, wipe_in(file, row, collected))
    and collected.collected_at <= row.counted_at
    and @wipe.deserves(@outcome)
    and @measure == collected.measure
    and @deserves_activity()
}

// The wipe that a row and its fields describe.
spec fn wipe_in(file: CounterFile, row: WipeRow, collected: Collection) -> Wipe {
  Wipe {
    half_life: collected.nuclide.half_life_seconds,
    collected_at: collected.collected_at,
    counted_at: row.counted_at,
    count: row.count,
    background: if row.background is some(id) { file.backgrounds.get(id) } else { none },
  }
}

spec fn is_in_future(row: WipeRow, now: Moment) -> Bool {
  row.counted_at.micros() > now.micros() + 86_400_000_000
}

// How far ahead of the desk's clock a counter's may be.
const max_hours_ahead = 24

fn assess_wipe(file: CounterFile, row: WipeRow, collected: Collection, now: Moment) -> WipeResult {
  claim succeeds == (not is_in_future(row, now) and wipe_in(file, row, collected).is_decidable())
  claim (fails Refusal { reason: :counted_in_future, .. }) == is_in_future(row, now)
  claim if succeeds { result.is_for(file, row, collected) }
  claim if succeeds and nuclides.all.has(collected.nuclide) { result.is_sound() }

  if row.counted_at - now > 1h * max_hours_ahead {
    fail Refusal {
      reason: :counted_in_future,
      message: "the wipe {row.id} was counted at {row.counted_at}, "
        + "over {max_hours_ahead} hours after the desk's clock, which reads {now}",
    }
  }

  wipe = Wipe {
    half_life: collected.nuclide.half_life_seconds,
    collected_at: collected.collected_at,
    counted_at: row.counted_at,
    count: row.count,
    background: file.background_of(row),
  }

  outcome = decision.decide(wipe) catch why { fail refusal_of(row.id, wipe, why) }
  WipeResult {
    id: row.id,
    surface: collected.surface,
    nuclide: collected.nuclide.symbol,
    background_id: row.background,
    wipe,
    outcome,
    measure: collected.measure,
    activity: if collected.measure is some(measure) { measure.judge(wipe, outcome) } else { none },
  }
}

fn refusal_of(id: Str, wipe: Wipe, why: Undecidable) -> Refusal {
  counted = "the wipe {id} was counted at {wipe.counted_at}"
  collected = "it was collected at {wipe.collected_at}"
  match why {
    :counted_before_collected => Refusal {
      reason: :counted_before_collected,
      message: "{counted}, before {collected}",
    }
    :too_decayed => Refusal {
      reason: :too_decayed,
      message: "{counted}, over {decay.max_half_lives} half-lives after {collected}",
    }
  }
}
