// The stored data, and the rules that every change to it has to pass.
import server/attachments
import server/jobs
import server/saved_state { Tx }
import server/store
import ./labels { WithdrawalReason }
import ./mailing { Receipt }
import ./survey { WipeResult }

pub data Upload {
  uploaded_by: Text,
  uploaded_at: Moment,
  file_name: Text,
  file: attachments.File,
  wipes: List<WipeResult>,

  // This is false in records from when only a flagged wipe called for a mail.
  mails_unpaired: Bool = false,
}

// A rule below keeps the other wipes like the first.
pub fn Upload.is_measured(self) -> Bool {
  @wipes.first() is some(wipe) and wipe.measure is not none
}

pub fn Upload.needs_mail(self) -> Bool {
  @wipes.any(wipe => {
    wipe.is_flagged() or wipe.has_finding(:inconclusive) or (@mails_unpaired and wipe.is_unpaired())
  })
}

// Who took an upload back, when and why.
pub data Withdrawal { by: Text, at: Moment, reason: Text }
  where not by.is_empty() and not reason.is_empty()

// The mails that the safety officer is still owed. A job's owner and value are both an upload's id.
pub data MailQueue {}

// This name is saved with each job, so changing it would strand the mails that are waiting.
pub MailQueue is jobs.Queue { name = "alerts" }

pub data UploadIndexes { sha256: store.Index<Text> }

pub UploadIndexes is store.Indexes<Text, Upload> {
  fn add_keys(edit self, _id: Text, upload: Upload) { @sha256.add(upload.file.sha256) }
}

pub type State {
  // The key is the upload's id, and ids are in order of arrival.
  pub uploads: store.Table<Text, Upload, store.InMemory, UploadIndexes> = store.Table(),

  // When the relay accepted each upload's mail, by the upload's id.
  pub readonly mailed_at: store.Table<Text, Moment> = store.Table(),

  // The uploads that were withdrawn, by the upload's id.
  pub readonly withdrawals: store.Table<Text, Withdrawal> = store.Table(),
}

pub State is store.Tables

pub const database = saved_state.Database<State>.new()

// Finds an upload of the same file with the same fields, as when a client sends a form again
// because it got no reply. The results aren't compared, since a formula may have been revised.
// A withdrawn upload is passed over.
pub fn State.find_same(self, upload: Upload) -> (Text, Upload)? {
  fields = upload.wipes.map(wipe => wipe.fields())
  for row in @uploads.all_with_key(it => it.sha256, upload.file.sha256) {
    if @withdrawals.has(row.key()) { continue }
    earlier = row.value()
    if earlier.wipes.map(wipe => wipe.fields()) == fields { return (row.key(), earlier) }
  }

  none
}

// Only src/mailing can make a Receipt, which it does once the relay has accepted the mail.
pub fn State.mark_mailed(edit self, tx: Tx, receipt: Receipt) {
  claim @mailed_at.row(receipt.upload_id) == tx.now
  claim @mailed_at.differs_only_at(old @mailed_at, receipt.upload_id)

  upload = @uploads.get(receipt.upload_id) else panic("an upload is never removed")
  if not upload.needs_mail() { panic("only an upload that needs a mail has one") }
  @mailed_at.insert(receipt.upload_id, tx.now)
}

// Withdraws an upload in the caller's name, unless it already is withdrawn.
pub fn State.withdraw(edit self, tx: Tx, id: Str, reason: WithdrawalReason) {
  proved require @uploads.has(id)

  claim @withdrawals.row(id) is some(saved) and match (old @withdrawals).row(id) {
    some(first) => saved == first
    none => saved.by == tx.user_id and saved.at == tx.now and saved.reason == reason
  }

  // No other upload is withdrawn, and no record or mark of a mail is touched.
  claim @withdrawals.differs_only_at(old @withdrawals, id)
  claim identical(@uploads, old @uploads) and identical(@mailed_at, old @mailed_at)

  if @withdrawals.has(id) { return }
  @withdrawals.insert(id, Withdrawal { by: tx.user_id, at: tx.now, reason })
}

pub State is saved_state.Stored {
  keeps_files = true
  keeps_jobs = true

  fn rules(before: State, after: State, edit tx: Tx) {
    // A new table won't compile until it's listed here.
    State { uploads, mailed_at, withdrawals } = after

    is_untouched = uploads.all_old_rows(before.uploads, _ => false)
    stays_on_record = tx.keeps_rule("an upload is never edited or removed", is_untouched)
    proved require stays_on_record

    // Only a new upload is checked, so older ones may stay if a half-life or a formula is revised.
    is_sound = uploads.all_changes(before.uploads, (_, _, saved) => {
      upload = saved else return true
      upload.wipes.size > 0 and upload.wipes.all(wipe => wipe.is_sound())
    })

    has_sound_results = tx.keeps_rule("an upload has wipes, which deserve their outcomes", is_sound)
    proved require has_sound_results

    is_uniform = uploads.all_changes(before.uploads, (_, _, saved) => {
      upload = saved else return true
      upload.wipes.all(wipe => (wipe.measure is not none) == upload.is_measured())
    })

    is_all_measured = tx.keeps_rule("every wipe of a measured upload is measured", is_uniform)
    proved require is_all_measured

    // This isn't proved, since the clock may be set back after a route has read it.
    is_timely = uploads.all_changes(before.uploads, (_, _, saved) => {
      upload = saved else return true
      upload.wipes.all(result => result.wipe.counted_at <= tx.now + 24h)
    })

    tx.guard_rule("no wipe is counted over 24 hours after it's saved", is_timely)

    is_owed = uploads.all_changes(before.uploads, (_, _, saved) => {
      upload = saved else return true
      upload.needs_mail() == not upload.wipes.all(wipe => {
        wipe.outcome is :cleared(_) and wipe.activity?.finding != :inconclusive
      })
    })

    officer_is_told =
      tx.keeps_rule("a new upload needs a mail unless it's all conclusively cleared", is_owed)
    proved require officer_is_told

    is_queued = uploads.all_changes(before.uploads, (id, _, saved) => {
      upload = saved else return true
      queued = MailQueue {}.count_for(tx, id)
      if not upload.needs_mail() { return queued == 0 }
      job = MailQueue {}.first_for(tx, id) catch _ { return false }
      queued == 1 and job?.value == id
    })

    tx.guard_rule("an upload is saved with a mail just when it needs one", is_queued)

    is_marked_once = mailed_at.all_changes(before.mailed_at, (id, earlier, marked) => {
      earlier is none
        and marked == tx.now
        and uploads.get(id) is some(upload)
        and upload.needs_mail()
    })

    marks_are_fixed =
      tx.keeps_rule("a mail that's needed is marked as sent once, and stays so", is_marked_once)
    proved require marks_are_fixed

    // The queue drops a job in the change that saves its answer, and package.stet allows no other
    // way to drop one.
    is_done =
      mailed_at.all_changes(before.mailed_at, (id, _, _) => MailQueue {}.count_for(tx, id) == 0)
    tx.guard_rule("a mail that's still queued isn't marked as sent", is_done)

    is_withdrawn_once = withdrawals.all_changes(before.withdrawals, (id, earlier, saved) => {
      withdrawal = saved else return false
      earlier is none
        and uploads.has(id)
        and withdrawal.by == tx.user_id
        and withdrawal.at == tx.now
    })

    withdrawals_are_fixed =
      tx.keeps_rule("a withdrawal says who made it and when, and stays so", is_withdrawn_once)
    proved require withdrawals_are_fixed
  }
}
