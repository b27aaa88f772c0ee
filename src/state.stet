// The stored data, and the rules that every change to it has to pass.
import server/attachments
import server/saved_state { Tx }
import server/store
import ./survey { WipeResult }

pub data Upload {
  uploaded_by: Text,
  uploaded_at: Moment,
  file_name: Text,
  file: attachments.File,
  wipes: List<WipeResult>,
}

pub type State {
  pub uploads: store.Table<Text, Upload> = store.Table(),  // by id, which is in order of arrival
}

pub State is store.Tables

pub const database = saved_state.Database<State>.new()

pub State is saved_state.Stored {
  keeps_files = true

  fn rules(before: State, after: State, edit tx: Tx) {
    State { uploads } = after  // A new table won't compile until it's listed here.

    is_untouched = uploads.all_old_rows(before.uploads, _ => false)
    stays_on_record = tx.keeps_rule("an upload is never edited or removed", is_untouched)
    proved require stays_on_record
  }
}
