// Decides one wipe: flagged, cleared or unpaired.
import ./counting { Count }
import ./decay
import ./nuclides { HalfLife }

// A wipe, with all that's needed to decide it. `counted_at` is when its count began.
pub data Wipe {
  half_life: HalfLife,
  collected_at: Moment,
  counted_at: Moment,
  count: Count,
  background: Count?,
}

pub type Outcome = flagged(Figures) | cleared(Figures) | unpaired(WhyUnpaired)

pub type WhyUnpaired =
  | no_background
  | zero_counting_time
  | zero_background_time
  | background_too_high

// The numbers behind a decision. All but the factor are in counts, over the wipe's counting time.
pub data Figures { net: F64, decay_factor: F64, corrected_net: F64, threshold: F64 }

pub type Undecidable = counted_before_collected | too_decayed

// A wipe that's more than this many thresholds below its background is too low to be noise, so one
// of the two counts is wrong.
const max_thresholds_below = 3.0

pub fn Wipe.is_paired(self) -> Bool { @has_net_count() and not @is_far_below_background() }

fn Wipe.has_net_count(self) -> Bool {
  @count.seconds > 0 and @background is some(background) and background.seconds > 0
}

fn Wipe.is_far_below_background(self) -> Bool {
  @has_net_count()
    and @background is some(background)
    and counting.net(@count, background) < -3.0 * counting.threshold(background, @count.seconds)
}

// Whether `outcome` is what the rules give this wipe. The claims on `decide` and the rule on saved
// results both check against this, so keep it apart from `decide`.
pub fn Wipe.deserves(self, outcome: Outcome) -> Bool {
  @collected_at <= @counted_at and match outcome {
    :flagged(figures) => @has_figures(figures) and figures.corrected_net > figures.threshold
    :cleared(figures) => @has_figures(figures) and figures.corrected_net <= figures.threshold
    :unpaired(:no_background) => @background is none
    :unpaired(:zero_counting_time) => @background is not none and @count.seconds == 0
    :unpaired(:zero_background_time) => {
      @background is some(background) and background.seconds == 0 and @count.seconds > 0
    }
    :unpaired(:background_too_high) => @is_far_below_background() and @decay_factor() is not none
  }
}

// The rules leave no choice of status, reason or figures.
pub proof fn only_one_outcome_is_deserved(wipe: Wipe, one: Outcome, other: Outcome) {
  claim if wipe.deserves(one) and wipe.deserves(other) { one == other }
}

// What the figures of any paired wipe are like, whichever its status.
pub proof fn deserved_figures(wipe: Wipe, outcome: Outcome) {
  require wipe.deserves(outcome)

  claim if outcome is :flagged(figures) | :cleared(figures) {
    figures.corrected_net >= figures.net
      and 1.0 <= figures.decay_factor <= 1e272
      and figures.threshold >= 0.0
  }

  if outcome is :flagged(figures) | :cleared(figures) {
    prove figures.corrected_net == decay.correct(figures.net, figures.decay_factor)
  }
}

// Whether the rules give this wipe any outcome.
pub spec fn Wipe.is_decidable(self) -> Bool {
  @collected_at <= @counted_at and (not @has_net_count() or @decay_factor() is not none)
}

fn Wipe.has_figures(self, figures: Figures) -> Bool {
  @is_paired()
    and @background is some(background)
    and figures.threshold == counting.threshold(background, @count.seconds)
    and figures.net == counting.net(@count, background)
    and @decay_factor() == some(figures.decay_factor)
    and figures.corrected_net
      == if figures.net > 0.0 { figures.net * figures.decay_factor } else { figures.net }
}

fn Wipe.decay_factor(self) -> F64? {
  if @counted_at < @collected_at { return none }
  decay.factor(@half_life, @counted_at - @collected_at, @count.duration())
}

pub fn decide(wipe: Wipe) -> Outcome {
  claim (fails Undecidable.counted_before_collected) == (wipe.counted_at < wipe.collected_at)
  claim if fails Undecidable.too_decayed { wipe.has_net_count() and wipe.decay_factor() is none }
  claim succeeds == wipe.is_decidable()
  claim if succeeds { wipe.deserves(result) }
  claim if succeeds { (result is :unpaired(_)) == not wipe.is_paired() }
  claim if succeeds and result is :flagged(figures) | :cleared(figures) {
    figures.corrected_net >= figures.net
  }

  // Nobody is sent to scrub a surface whose wipe counted no faster than its background.
  claim if succeeds and result is :flagged(_) {
    wipe.background is some(background) and counting.is_above(wipe.count, background)
  }

  // No nuclide or collection time can clear a wipe that was over the threshold as it was counted.
  claim if succeeds and result is :cleared(figures) { figures.net <= figures.threshold }

  if wipe.counted_at < wipe.collected_at { fail Undecidable.counted_before_collected }
  background = wipe.background else return :unpaired(:no_background)
  if wipe.count.seconds == 0 { return :unpaired(:zero_counting_time) }
  if background.seconds == 0 { return :unpaired(:zero_background_time) }

  delay = wipe.counted_at - wipe.collected_at
  decay_factor =
    decay.factor(wipe.half_life, delay, wipe.count.duration()) else fail Undecidable.too_decayed
  net = counting.net(wipe.count, background)
  threshold = counting.threshold(background, wipe.count.seconds)
  if net < -max_thresholds_below * threshold { return :unpaired(:background_too_high) }

  figures = Figures {
    net,
    decay_factor,
    corrected_net: decay.correct(net, decay_factor),
    threshold,
  }

  if figures.corrected_net > figures.threshold { :flagged(figures) } else { :cleared(figures) }
}
