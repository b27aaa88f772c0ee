// These tests break each rule in `State.rules` on purpose. The routes never do, so nothing else
// would notice if a rule were weakened.
import server/attachments { fake_file }

fn upload_of(contents: Str) -> Upload {
  Upload {
    uploaded_by: "ann",
    uploaded_at: Moment.epoch(),
    file_name: "run.csv",
    file: fake_file(contents),
    wipes: [],
  }
}

// Whether the rules allow this change to a State that holds the upload "first".
fn is_allowed(change: fn(edit State, edit Tx)) -> Bool {
  var before = State {}
  before.uploads.insert("first", upload_of("a"))
  var after = copy before, tx = saved_state.fake_tx("ann", Moment.epoch())
  change(edit after, edit tx)
  saved_state.run_rules(before, after, edit tx)
  tx.broken_rule is none
}

test "an upload is never edited or removed" {
  expect is_allowed((state, _) => state.uploads.insert("second", upload_of("b")))
  expect not is_allowed((state, _) => state.uploads.put("first", upload_of("b")))
  expect not is_allowed((state, _) => state.uploads.remove("first"))
}
