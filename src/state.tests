// These tests break each rule in `State.rules` on purpose. The routes never do, so nothing else
// would notice if a rule were weakened.
import server/attachments { fake_file }
import ./collection
import ./counter_file

fn upload_of(contents: Str) -> Upload {
  Upload {
    uploaded_by: "ann",
    uploaded_at: Moment.epoch(),
    file_name: "run.csv",
    file: fake_file(contents),
    wipes: [],
  }
}

// Whether the rules allow this change to a State that holds the upload "first".
fn is_allowed(change: fn(edit State, edit Tx)) -> Bool {
  var before = State {}
  before.uploads.insert("first", upload_of("a"))
  var after = copy before, tx = saved_state.fake_tx("ann", Moment.epoch())
  change(edit after, edit tx)
  saved_state.run_rules(before, after, edit tx)
  tx.broken_rule is none
}

test "an upload is never edited or removed" {
  expect is_allowed((state, _) => state.uploads.insert("second", upload_of("b")))
  expect not is_allowed((state, _) => state.uploads.put("first", upload_of("b")))
  expect not is_allowed((state, _) => state.uploads.remove("first"))
}

// An upload of one wipe, which is flagged if it has any counts.
fn upload_with_counts(counts: Int) -> Upload {
  at = "2027-03-01T08:00:00Z"
  file = counter_file.parse("""
    id,kind,counts,seconds,counted_at,background
    B1,background,0,60,{at},
    W1,wipe,{counts},60,{at},B1
    """)
  collections = collection.read_all([("nuclide", "H-3"), ("collected_at", at)], file.wipes)
  Upload { ..upload_of("b"), wipes: survey.assess(file, collections) }
}

test "an upload is saved with an alert just when it has a flagged wipe" {
  (is_flagged, has_alert) = (each(true, false), each(true, false))
  upload = upload_with_counts(if is_flagged { 50 } else { 0 })
  allowed = is_allowed((state, tx) => {
    state.uploads.insert("second", upload)
    if has_alert { AlertQueue {}.add(edit tx, "second", "second") }
  })

  expect allowed == (is_flagged == has_alert)
}
