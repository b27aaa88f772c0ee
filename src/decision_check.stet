// Checks a wipe's outcome against the rules, for the claims on `decide` and the rule on saved
// results. Nothing here decides a wipe. It states the rules a second time, with its own names and
// numbers, so don't merge it with `decide`: one slip would then change both. The two share just the
// formulas in counting.stet and decay.stet, which have claims and tests of their own.
part of decision

// Whether `outcome` is what the rules give this wipe.
pub fn Wipe.deserves(self, outcome: Outcome) -> Bool {
  @collected_at <= @counted_at and match outcome {
    :flagged(figures) => @has_figures(figures) and figures.corrected_net > figures.threshold
    :cleared(figures) => @has_figures(figures) and figures.corrected_net <= figures.threshold
    :unpaired(:no_background) => @background is none
    :unpaired(:zero_counting_time) => @background is not none and @count.seconds == 0
    :unpaired(:zero_background_time) => {
      @background is some(background) and background.seconds == 0 and @count.seconds > 0
    }
    :unpaired(:background_too_high) => @is_far_below_background() and @expected_factor() is not none
  }
}

// Whether the rules give this wipe any outcome.
pub spec fn Wipe.is_decidable(self) -> Bool {
  @collected_at <= @counted_at
    and (not @has_background_and_times() or @expected_factor() is not none)
}

// Whether the wipe is to be flagged or cleared, and not left unpaired.
pub fn Wipe.deserves_figures(self) -> Bool {
  @has_background_and_times() and not @is_far_below_background()
}

// Whether a net count can be worked out. The wipe is still unpaired if that's far below zero.
fn Wipe.has_background_and_times(self) -> Bool {
  @count.seconds > 0 and @background is some(background) and background.seconds > 0
}

// This is the check's own copy of the limit that `decide` has in `max_thresholds_below`.
const lowest_net_in_thresholds = -3.0

fn Wipe.is_far_below_background(self) -> Bool {
  @has_background_and_times()
    and @background is some(background)
    and counting.net(@count, background)
      < lowest_net_in_thresholds * counting.threshold(background, @count.seconds)
}

fn Wipe.has_figures(self, figures: Figures) -> Bool {
  @deserves_figures()
    and @background is some(background)
    and figures.threshold == counting.threshold(background, @count.seconds)
    and figures.net == counting.net(@count, background)
    and @expected_factor() == some(figures.decay_factor)
    and figures.corrected_net
      == if figures.net > 0.0 { figures.net * figures.decay_factor } else { figures.net }
}

// It's none if the wipe was counted before it was collected, or is too decayed.
fn Wipe.expected_factor(self) -> F64? {
  if @counted_at < @collected_at { return none }
  decay.factor(@half_life, @counted_at - @collected_at, @count.duration())
}

// The rules leave no choice of status, reason or figures.
pub proof fn only_one_outcome_is_deserved(wipe: Wipe, one: Outcome, other: Outcome) {
  claim if wipe.deserves(one) and wipe.deserves(other) { one == other }
}

// What the figures of any paired wipe are like, whichever its status.
pub proof fn deserved_figures(wipe: Wipe, outcome: Outcome) {
  require wipe.deserves(outcome)

  claim if outcome is :flagged(figures) | :cleared(figures) {
    figures.corrected_net >= figures.net
      and 1.0 <= figures.decay_factor <= 1e272
      and figures.threshold >= 0.0
  }

  if outcome is :flagged(figures) | :cleared(figures) {
    prove figures.corrected_net == decay.correct(figures.net, figures.decay_factor)
  }
}
