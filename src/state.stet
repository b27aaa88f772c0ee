// The stored data. state_rules.stet has the rules that every change to it has to pass.
part state_rules

import server/attachments
import server/jobs
import server/saved_state { Tx }
import server/store
import ./labels { WithdrawalReason }
import ./mailing { Receipt }
import ./survey { WipeResult }

pub data Upload {
  uploaded_by: Text,
  uploaded_at: Moment,
  file_name: Text,
  file: attachments.File,
  wipes: List<WipeResult>,

  // This is false in records from when only a flagged wipe called for a mail.
  mails_unpaired: Bool = false,
}

// A rule below keeps the other wipes like the first.
pub fn Upload.is_measured(self) -> Bool {
  @wipes.first() is some(wipe) and wipe.measure is not none
}

pub fn Upload.needs_mail(self) -> Bool {
  @wipes.any(wipe => {
    wipe.is_flagged() or wipe.has_finding(:inconclusive) or (@mails_unpaired and wipe.is_unpaired())
  })
}

// Who took an upload back, when and why.
pub data Withdrawal { by: Text, at: Moment, reason: Text }
  where not by.is_empty() and not reason.is_empty()

// The mails that the safety officer is still owed. A job's owner and value are both an upload's id.
pub data MailQueue {}

// This name is saved with each job, so changing it would strand the mails that are waiting.
pub MailQueue is jobs.Queue { name = "alerts" }

pub data UploadIndexes { sha256: store.Index<Text> }

pub UploadIndexes is store.Indexes<Text, Upload> {
  fn add_keys(edit self, _id: Text, upload: Upload) { @sha256.add(upload.file.sha256) }
}

pub type State {
  // The key is the upload's id, and ids are in order of arrival.
  pub uploads: store.Table<Text, Upload, store.InMemory, UploadIndexes> = store.Table(),

  // When the relay accepted each upload's mail, by the upload's id.
  pub readonly mailed_at: store.Table<Text, Moment> = store.Table(),

  // The uploads that were withdrawn, by the upload's id.
  pub readonly withdrawals: store.Table<Text, Withdrawal> = store.Table(),
}

pub State is store.Tables

pub const database = saved_state.Database<State>.new()

// Finds an upload of the same file with the same fields, as when a client sends a form again
// because it got no reply. The results aren't compared, since a formula may have been revised.
// A withdrawn upload is passed over.
pub fn State.find_same(self, upload: Upload) -> (Text, Upload)? {
  fields = upload.wipes.map(wipe => wipe.fields())
  for row in @uploads.all_with_key(it => it.sha256, upload.file.sha256) {
    if @withdrawals.has(row.key()) { continue }
    earlier = row.value()
    if earlier.wipes.map(wipe => wipe.fields()) == fields { return (row.key(), earlier) }
  }

  none
}

// Only src/mailing can make a Receipt, which it does once the relay has accepted the mail.
pub fn State.mark_mailed(edit self, tx: Tx, receipt: Receipt) {
  claim @mailed_at.row(receipt.upload_id) == tx.now
  claim @mailed_at.differs_only_at(old @mailed_at, receipt.upload_id)

  upload = @uploads.get(receipt.upload_id) else panic("an upload is never removed")
  if not upload.needs_mail() { panic("only an upload that needs a mail has one") }
  @mailed_at.insert(receipt.upload_id, tx.now)
}

// Withdraws an upload in the caller's name, unless it already is withdrawn.
pub fn State.withdraw(edit self, tx: Tx, id: Str, reason: WithdrawalReason) {
  proved require @uploads.has(id)

  claim @withdrawals.row(id) is some(saved) and match (old @withdrawals).row(id) {
    some(first) => saved == first
    none => saved.by == tx.user_id and saved.at == tx.now and saved.reason == reason
  }

  // No other upload is withdrawn, and no record or mark of a mail is touched.
  claim @withdrawals.differs_only_at(old @withdrawals, id)
  claim identical(@uploads, old @uploads) and identical(@mailed_at, old @mailed_at)

  if @withdrawals.has(id) { return }
  @withdrawals.insert(id, Withdrawal { by: tx.user_id, at: tx.now, reason })
}
