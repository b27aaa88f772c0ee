// Puts a form's results on record with its file, and queues any mail that they need.
import server/attachments
import server/jobs { Queue }
import server/saved_state { Tx }
import ./assessment { Assessment }
import ./state { MailQueue, State, Upload }
import ./survey { WipeResult }

// A form's record. If the form is a repeat, that's the earlier upload, and nothing was saved.
pub data Recorded { id: Text, upload: Upload, is_repeat: Bool }

pub fn record(
  edit state: State,
  edit tx: Tx,
  file_name: Str,
  file: attachments.File,
  assessment: Assessment,
) -> Recorded {
  // These results are then on record with a file of this content, unless the same form already
  // was, in an upload that isn't withdrawn.
  claim if succeeds {
    any id: Text {
      state.uploads.row(id) is some(saved) and saved.file.sha256 == file.sha256 and {
        is_repeat = (old state).uploads.row(id) is not none
        if is_repeat {
          same_fields(saved.wipes, assessment.wipes) and state.withdrawals.row(id) is none
        } else {
          saved.wipes == assessment.wipes
        }
      }
    }
  }

  upload = Upload {
    uploaded_by: tx.user_id,
    uploaded_at: tx.now,
    file_name,
    file,
    wipes: assessment.wipes,
    mails_unpaired: true,
  }

  if state.find_same(upload) is some((id, earlier)) {
    return Recorded { id, upload: earlier, is_repeat: true }
  }

  id = tx.new_id()
  state.uploads.insert(id, upload)
  if upload.needs_mail() { MailQueue {}.add(edit tx, id, id) }
  Recorded { id, upload, is_repeat: false }
}

spec fn same_fields(these: [WipeResult], those: [WipeResult]) -> Bool {
  these.size == those.size and every i, one in these {
    one.surface == those[i].surface
      and one.nuclide == those[i].nuclide
      and one.wipe.collected_at == those[i].wipe.collected_at
      and one.measure == those[i].measure
  }
}
