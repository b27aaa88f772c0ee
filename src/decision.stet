// Decides one wipe: flagged, cleared or unpaired. `decide` does all of the deciding. The methods
// that its claims use only check its answer, and are in decision_check.stet.
part decision_check

import ./counting { Count }
import ./decay
import ./nuclides { HalfLife }

// A wipe, with all that's needed to decide it. `counted_at` is when its count began.
pub data Wipe {
  half_life: HalfLife,
  collected_at: Moment,
  counted_at: Moment,
  count: Count,
  background: Count?,
}

pub type Outcome = flagged(Figures) | cleared(Figures) | unpaired(WhyUnpaired)

pub type WhyUnpaired =
  | no_background
  | zero_counting_time
  | zero_background_time
  | background_too_high

// The numbers behind a decision. All but the factor are in counts, over the wipe's counting time.
pub data Figures { net: F64, decay_factor: F64, corrected_net: F64, threshold: F64 }

pub type Undecidable = counted_before_collected | too_decayed

// A wipe that's more than this many thresholds below its background is too low to be noise, so one
// of the two counts is wrong.
const max_thresholds_below = 3.0

pub fn decide(wipe: Wipe) -> Outcome {
  claim (fails Undecidable.counted_before_collected) == (wipe.counted_at < wipe.collected_at)
  claim if fails Undecidable.too_decayed {
    wipe.has_background_and_times() and wipe.expected_factor() is none
  }

  claim succeeds == wipe.is_decidable()
  claim if succeeds { wipe.deserves(result) }
  claim if succeeds { (result is :unpaired(_)) == not wipe.deserves_figures() }
  claim if succeeds and result is :flagged(figures) | :cleared(figures) {
    figures.corrected_net >= figures.net
  }

  // Nobody is sent to scrub a surface whose wipe counted no faster than its background.
  claim if succeeds and result is :flagged(_) {
    wipe.background is some(background) and counting.is_above(wipe.count, background)
  }

  // No nuclide or collection time can clear a wipe that was over the threshold as it was counted.
  claim if succeeds and result is :cleared(figures) { figures.net <= figures.threshold }

  if wipe.counted_at < wipe.collected_at { fail Undecidable.counted_before_collected }
  background = wipe.background else return :unpaired(:no_background)
  if wipe.count.seconds == 0 { return :unpaired(:zero_counting_time) }
  if background.seconds == 0 { return :unpaired(:zero_background_time) }

  delay = wipe.counted_at - wipe.collected_at
  decay_factor =
    decay.factor(wipe.half_life, delay, wipe.count.duration()) else fail Undecidable.too_decayed
  net = counting.net(wipe.count, background)
  threshold = counting.threshold(background, wipe.count.seconds)
  if net < -max_thresholds_below * threshold { return :unpaired(:background_too_high) }

  figures = Figures {
    net,
    decay_factor,
    corrected_net: decay.correct(net, decay_factor),
    threshold,
  }

  if figures.corrected_net > figures.threshold { :flagged(figures) } else { :cleared(figures) }
}
