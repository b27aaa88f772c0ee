// What clients are sent. These types are apart from the stored ones, so that either can change.
import format { Flat }
import json { Json }
import ./activity { Amount, Finding }
import ./counting { Count, Seconds }
import ./decision { Figures, WhyUnpaired }
import ./nuclides { Nuclide }
import ./state { State, Upload, Withdrawal }
import ./survey { WipeResult }

pub data Summary {
  id: Text,
  uploaded_by: Text,
  uploaded_at: Moment,
  file: FileView,
  flagged: Int,
  cleared: Int,
  unpaired: Int,

  // Only a measured upload has these three.
  over: Int?,
  within: Int?,
  inconclusive: Int?,

  mail: MailStatus,
  mailed_at: Moment?,

  // Only a withdrawn upload has these three.
  withdrawn_by: Text?,
  withdrawn_at: Moment?,
  withdrawn_reason: Text?,
}

pub type MailStatus = not_needed | waiting | sent

pub data FileView { name: Text, bytes: Int, sha256: Text }

pub data Page { uploads: List<Summary>, next: Text? }
pub Page is Json { writes_null = true }

pub data Report is Json { summary: Flat<Summary>, wipes: List<WipeView> }

pub type Status = flagged | cleared | unpaired

// An unpaired wipe has a `reason`, and any other has the four figures.
pub data WipeView {
  id: Text,
  surface: Text,
  status: Status,
  reason: WhyUnpaired?,
  net_counts: F64?,
  decay_factor: F64?,
  corrected_net_counts: F64?,
  threshold: F64?,
  nuclide: Text,
  half_life_seconds: F64,
  collected_at: Moment,
  counted_at: Moment,
  counts: Int,
  seconds: Seconds,
  background_id: Text?,
  background: Count?,

  // Each wipe of a measured upload has the first three of these, and a paired one has them all.
  efficiency: Amount?,
  area_cm2: Amount?,
  action_level: Amount?,
  dpm_per_100cm2: F64?,
  bq_per_cm2: F64?,
  mda_dpm_per_100cm2: F64?,
  finding: Finding?,
}

pub fn summary(state: State, id: Str, upload: Upload) -> Summary {
  claim result.sums_up(state, id, upload)

  mailed_at = state.mailed_at.get(id)
  withdrawal = state.withdrawals.get(id)
  Summary {
    id,
    uploaded_by: upload.uploaded_by,
    uploaded_at: upload.uploaded_at,
    file: FileView {
      name: upload.file_name,
      bytes: upload.file.blob.size,
      sha256: upload.file.sha256,
    },
    flagged: upload.wipes.count(wipe => wipe.outcome is :flagged(_)),
    cleared: upload.wipes.count(wipe => wipe.outcome is :cleared(_)),
    unpaired: upload.wipes.count(wipe => wipe.outcome is :unpaired(_)),
    over: total(upload, :over),
    within: total(upload, :within),
    inconclusive: total(upload, :inconclusive),
    mail: if mailed_at is not none {
      :sent
    } else if upload.needs_mail() {
      :waiting
    } else {
      :not_needed
    },
    mailed_at,
    withdrawn_by: withdrawal?.by,
    withdrawn_at: withdrawal?.at,
    withdrawn_reason: withdrawal?.reason,
  }
}

fn total(upload: Upload, finding: Finding) -> Int? {
  if not upload.is_measured() { return none }
  upload.wipes.count(wipe => wipe.has_finding(finding))
}

// Whether this has the upload's totals, the state of its mail, and any withdrawal.
spec fn Summary.sums_up(self, state: State, id: Str, upload: Upload) -> Bool {
  @flagged + @cleared + @unpaired == upload.wipes.size
    and @flagged == upload.wipes.count(wipe => wipe.outcome is :flagged(_))
    and @cleared == upload.wipes.count(wipe => wipe.outcome is :cleared(_))
    and is_total(@over, upload, :over)
    and is_total(@within, upload, :within)
    and is_total(@inconclusive, upload, :inconclusive)
    and @shows_withdrawal(state.withdrawals.row(id))
    // Nobody is told that the officer knows, or needn't know, while a mail is still owed.
    and (@mail == :sent) == (state.mailed_at.row(id) is not none)
    and (@mail != :not_needed or @flagged == 0)
    and (@mail != :not_needed or @unpaired == 0 or not upload.mails_unpaired)
    and (@mail != :not_needed
      or every wipe in upload.wipes { wipe.activity?.finding != :inconclusive })
}

spec fn Summary.shows_withdrawal(self, saved: Withdrawal?) -> Bool {
  @withdrawn_by == saved?.by and @withdrawn_at == saved?.at and @withdrawn_reason == saved?.reason
}

spec fn is_total(shown: Int?, upload: Upload, finding: Finding) -> Bool {
  (shown is not none) == upload.is_measured()
    and if shown is some(number) {
      number == upload.wipes.count(wipe => wipe.activity?.finding == finding)
    }
}

pub fn report(state: State, id: Str, upload: Upload) -> Report {
  claim result.summary.value.sums_up(state, id, upload)
  claim result.wipes.size == upload.wipes.size
    and every i, saved in upload.wipes { result.wipes[i].shows(saved) }

  Report { summary: Flat(summary(state, id, upload)), wipes: upload.wipes.map(wipe_view) }
}

// Whether this names the wipe and its surface, and gives the results that are on record.
spec fn WipeView.shows(self, saved: WipeResult) -> Bool {
  @id == saved.id
    and @surface == saved.surface
    and @has_measurements(saved)
    and match saved.outcome {
      :flagged(figures) => @status == :flagged and @has_figures(figures)
      :cleared(figures) => @status == :cleared and @has_figures(figures)
      :unpaired(why) => @status == :unpaired and @reason == why and @corrected_net_counts is none
    }
}

spec fn WipeView.has_figures(self, figures: Figures) -> Bool {
  identical(@net_counts, some(figures.net))
    and identical(@decay_factor, some(figures.decay_factor))
    and identical(@corrected_net_counts, some(figures.corrected_net))
    and identical(@threshold, some(figures.threshold))
}

spec fn WipeView.has_measurements(self, saved: WipeResult) -> Bool {
  @efficiency == saved.measure?.efficiency
    and @area_cm2 == saved.measure?.area
    and @action_level == saved.measure?.action_level
    and identical(@dpm_per_100cm2, saved.activity?.dpm)
    and identical(@bq_per_cm2, saved.activity?.bq_per_cm2)
    and identical(@mda_dpm_per_100cm2, saved.activity?.mda)
    and @finding == saved.activity?.finding
}

fn wipe_view(saved: WipeResult) -> WipeView {
  claim result.shows(saved)

  figures: Figures? = match saved.outcome {
    :flagged(found) | :cleared(found) => found
    :unpaired(_) => none
  }

  WipeView {
    id: saved.id,
    surface: saved.surface,
    status: match saved.outcome {
      :flagged(_) => :flagged
      :cleared(_) => :cleared
      :unpaired(_) => :unpaired
    },
    reason: if saved.outcome is :unpaired(why) { why } else { none },
    net_counts: figures?.net,
    decay_factor: figures?.decay_factor,
    corrected_net_counts: figures?.corrected_net,
    threshold: figures?.threshold,
    nuclide: saved.nuclide,
    half_life_seconds: saved.wipe.half_life,
    collected_at: saved.wipe.collected_at,
    counted_at: saved.wipe.counted_at,
    counts: saved.wipe.count.counts,
    seconds: saved.wipe.count.seconds,
    background_id: saved.background_id,
    background: saved.wipe.background,
    efficiency: saved.measure?.efficiency,
    area_cm2: saved.measure?.area,
    action_level: saved.measure?.action_level,
    dpm_per_100cm2: saved.activity?.dpm,
    bq_per_cm2: saved.activity?.bq_per_cm2,
    mda_dpm_per_100cm2: saved.activity?.mda,
    finding: saved.activity?.finding,
  }
}

pub data Nuclides is Json { nuclides: List<Nuclide> }

pub fn known_nuclides() -> Nuclides { Nuclides { nuclides: nuclides.all } }
