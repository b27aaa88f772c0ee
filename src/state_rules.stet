// The rules that every change to the stored data has to pass. state.tests breaks each on purpose.
part of state

pub State is saved_state.Stored {
  keeps_files = true
  keeps_jobs = true

  fn rules(before: State, after: State, edit tx: Tx) {
    // A new table won't compile until it's listed here, so that it gets its rules.
    State { uploads: _, mailed_at: _, withdrawals: _ } = after

    // Every rule is checked at each save. One with `proved require` is also proved of every change.
    var kept = tx.keeps_rule("an upload is never edited or removed", uploads_stay(before, after))
    proved require kept

    kept = tx.keeps_rule(
      "an upload has wipes, which deserve their outcomes",
      results_are_sound(before, after),
    )
    proved require kept

    kept = tx.keeps_rule(
      "every wipe of a measured upload is measured",
      all_or_none_are_measured(before, after),
    )
    proved require kept

    tx.guard_rule(
      "no wipe is counted over 24 hours after it's saved",
      no_wipe_is_from_the_future(before, after, tx),
    )

    kept = tx.keeps_rule(
      "a new upload needs a mail unless it's all conclusively cleared",
      only_clear_uploads_go_unmailed(before, after),
    )
    proved require kept

    tx.guard_rule(
      "an upload is saved with a mail just when it needs one",
      needed_mail_is_queued(before, after, tx),
    )

    kept = tx.keeps_rule(
      "a mail that's needed is marked as sent once, and stays so",
      mail_is_marked_once(before, after, tx),
    )
    proved require kept

    tx.guard_rule(
      "a mail that's still queued isn't marked as sent",
      marked_mail_is_not_queued(before, after, tx),
    )

    kept = tx.keeps_rule(
      "a withdrawal says who made it and when, and stays so",
      withdrawals_are_signed_and_stay(before, after, tx),
    )
    proved require kept
  }
}

fn uploads_stay(before: State, after: State) -> Bool {
  after.uploads.all_old_rows(before.uploads, _ => false)
}

// Only a new upload is checked, so older ones may stay if a half-life or a formula is revised.
fn results_are_sound(before: State, after: State) -> Bool {
  after.uploads.all_changes(before.uploads, (_, _, saved) => {
    upload = saved else return true
    upload.wipes.size > 0 and upload.wipes.all(wipe => wipe.is_sound())
  })
}

fn all_or_none_are_measured(before: State, after: State) -> Bool {
  after.uploads.all_changes(before.uploads, (_, _, saved) => {
    upload = saved else return true
    upload.wipes.all(wipe => (wipe.measure is not none) == upload.is_measured())
  })
}

// This isn't proved, since the clock may be set back after a route has read it.
fn no_wipe_is_from_the_future(before: State, after: State, tx: Tx) -> Bool {
  after.uploads.all_changes(before.uploads, (_, _, saved) => {
    upload = saved else return true
    upload.wipes.all(result => result.wipe.counted_at <= tx.now + 24h)
  })
}

fn only_clear_uploads_go_unmailed(before: State, after: State) -> Bool {
  after.uploads.all_changes(before.uploads, (_, _, saved) => {
    upload = saved else return true
    upload.needs_mail() == not upload.wipes.all(wipe => {
      wipe.outcome is :cleared(_) and wipe.activity?.finding != :inconclusive
    })
  })
}

fn needed_mail_is_queued(before: State, after: State, tx: Tx) -> Bool {
  after.uploads.all_changes(before.uploads, (id, _, saved) => {
    upload = saved else return true
    queued = MailQueue {}.count_for(tx, id)
    if not upload.needs_mail() { return queued == 0 }
    job = MailQueue {}.first_for(tx, id) catch _ { return false }
    queued == 1 and job?.value == id
  })
}

fn mail_is_marked_once(before: State, after: State, tx: Tx) -> Bool {
  after.mailed_at.all_changes(before.mailed_at, (id, earlier, marked) => {
    earlier is none
      and marked == tx.now
      and after.uploads.get(id) is some(upload)
      and upload.needs_mail()
  })
}

// The queue drops a job in the change that saves its answer, and package.stet allows no other way
// to drop one.
fn marked_mail_is_not_queued(before: State, after: State, tx: Tx) -> Bool {
  after.mailed_at.all_changes(before.mailed_at, (id, _, _) => {
    MailQueue {}.count_for(tx, id) == 0
  })
}

fn withdrawals_are_signed_and_stay(before: State, after: State, tx: Tx) -> Bool {
  after.withdrawals.all_changes(before.withdrawals, (id, earlier, saved) => {
    withdrawal = saved else return false
    earlier is none
      and after.uploads.has(id)
      and withdrawal.by == tx.user_id
      and withdrawal.at == tx.now
  })
}
