// These tests break each rule in `State.rules` on purpose. The routes never do, so nothing else
// would notice if a rule were weakened.
import server/attachments { fake_file }
import ./activity { Activity, Measure }
import ./collection
import ./counter_file
import ./counting { Count }
import ./decision { Figures, Wipe }

const now = Moment.from_seconds(1_803_891_600)  // 2027-03-01T09:00:00Z

// An upload of one wipe, which is flagged if it has any counts.
fn upload_of(contents: Str, counts: Int = 0, fields: [(Text, Text)] = []) -> Upload {
  at = "2027-03-01T08:00:00Z"
  file = counter_file.parse("""
    id,kind,counts,seconds,counted_at,background
    B1,background,0,60,{at},
    W1,wipe,{counts},60,{at},B1
    """)
  collections =
    collection.read_all(fields + [("nuclide", "F-18"), ("collected_at", at)], file.wipes)
  Upload {
    uploaded_by: "ann",
    uploaded_at: Moment.epoch(),
    file_name: "run.csv",
    file: fake_file(contents),
    wipes: survey.assess(file, collections, now),
    mails_unpaired: true,
  }
}

// A count is about 1 dpm per 100 cm², and the MDA is 2.72.
fn measured_upload(counts: Int, action_level: Str) -> Upload {
  upload_of("b", counts, [("efficiency", "1"), ("action_level", action_level)])
}

fn unpaired_upload() -> Upload {
  var upload = upload_of("b")
  upload.wipes[0].wipe.background = none
  upload.wipes[0].outcome = :unpaired(:no_background)
  upload
}

// The rule that this change breaks, if any. It starts from three uploads: "first" is clean, and
// "waiting" and "sent" have a flagged wipe. Bo has withdrawn "sent".
fn rule_broken_by(change: fn(edit State, edit Tx)) -> Text? {
  var before = State {}
  before.uploads.insert("first", upload_of("a"))
  before.uploads.insert("waiting", upload_of("a", 50))
  before.uploads.insert("sent", upload_of("a", 60))
  before.mailed_at.insert("sent", Moment.epoch())
  before.withdrawals.insert("sent", Withdrawal { by: "bo", at: Moment.epoch(), reason: "Twice" })
  var after = copy before, tx = saved_state.fake_tx("ann", now)
  change(edit after, edit tx)
  saved_state.run_rules(before, after, edit tx)
  tx.broken_rule.map(rule => Text(rule.text()))
}

fn is_allowed(change: fn(edit State, edit Tx)) -> Bool { rule_broken_by(change) is none }

// Adds an upload as the route does, with a mail if it needs one.
fn add(edit state: State, edit tx: Tx, upload: Upload) {
  state.uploads.insert("second", upload)
  if upload.needs_mail() { MailQueue {}.add(edit tx, "second", "second") }
}

test "an upload is never edited or removed" {
  expect is_allowed((state, _) => state.uploads.insert("second", upload_of("b")))
  expect not is_allowed((state, _) => state.uploads.put("first", upload_of("b")))
  expect not is_allowed((state, _) => state.uploads.remove("first"))
}

test "a result that its wipe doesn't deserve isn't saved" {
  (hot, clean) = (upload_of("b", 50).wipes[0], upload_of("b").wipes[0])
  :flagged(figures) = hot.outcome else panic("that wipe is flagged")
  :cleared(clean_figures) = clean.outcome else panic("that wipe is cleared")
  alone = WipeResult {
    ..hot,
    wipe: Wipe { ..hot.wipe, background: none },
    outcome: :unpaired(:no_background),
  }

  right = [hot, clean, alone]
  expect is_allowed((state, tx) => add(edit state, edit tx, Upload {
    ..upload_of("b"),
    wipes: right,
  }))

  wrong = each(
    WipeResult { ..hot, outcome: :cleared(figures) },
    WipeResult { ..hot, outcome: :cleared(Figures { ..figures, threshold: 99.0 }) },
    WipeResult {
      ..hot,
      outcome: :flagged(Figures { ..figures, decay_factor: 1.0, corrected_net: 50.0 }),
    },
    WipeResult { ..hot, outcome: :flagged(Figures { ..figures, corrected_net: 51.0 }) },
    WipeResult { ..hot, outcome: :cleared(clean_figures) },
    WipeResult { ..hot, outcome: :unpaired(:no_background) },
    WipeResult { ..hot, nuclide: "H-3" },
    WipeResult { ..hot, background_id: none },
    WipeResult { ..clean, outcome: :flagged(clean_figures) },
    WipeResult { ..clean, outcome: :cleared(Figures { ..clean_figures, corrected_net: -1.0 }) },
    WipeResult { ..clean, outcome: :unpaired(:background_too_high) },
    WipeResult { ..alone, outcome: hot.outcome },
    WipeResult { ..alone, outcome: :unpaired(:zero_counting_time) },
    WipeResult { ..alone, wipe: Wipe { ..alone.wipe, collected_at: alone.wipe.counted_at + 1us } },
  )
  upload = Upload { ..upload_of("b"), wipes: [hot, wrong, clean] }
  expect rule_broken_by((state, tx) => add(edit state, edit tx, upload))
    == "an upload has wipes, which deserve their outcomes"
}

test "a wipe that's far below its background is saved only as unpaired" {
  var upload = upload_of("b")
  high = Count { counts: 100, seconds: 60 }
  upload.wipes[0].wipe.background = high
  upload.wipes[0].outcome = :unpaired(:background_too_high)
  expect is_allowed((state, tx) => add(edit state, edit tx, upload))

  :cleared(figures) = upload_of("b").wipes[0].outcome else panic("that wipe is cleared")
  (net, threshold) = (-100.0, counting.threshold(high, 60))
  upload.wipes[0].outcome = :cleared(Figures { ..figures, net, corrected_net: net, threshold })
  expect rule_broken_by((state, tx) => add(edit state, edit tx, upload))
    == "an upload has wipes, which deserve their outcomes"
}

test "an activity or a finding that its wipe doesn't deserve isn't saved" {
  (hot, clean) = (measured_upload(50, "10").wipes[0], measured_upload(0, "10").wipes[0])
  unsure = measured_upload(0, "2").wipes[0]
  measure = hot.measure else panic("that wipe is measured")
  found = hot.activity else panic("that wipe is paired")
  alone = WipeResult { ..unpaired_upload().wipes[0], measure }
  expect is_allowed((state, tx) => add(edit state, edit tx, Upload {
    ..upload_of("b"),
    wipes: [hot, clean, unsure, alone],
  }))

  wrong = each(
    WipeResult { ..hot, activity: Activity { ..found, finding: :within } },
    WipeResult { ..hot, activity: Activity { ..found, finding: :inconclusive } },
    WipeResult { ..hot, activity: Activity { ..found, dpm: 60.0, bq_per_cm2: 0.01 } },
    WipeResult { ..hot, activity: Activity { ..found, bq_per_cm2: 0.01 } },
    WipeResult { ..hot, activity: Activity { ..found, mda: 2.71 } },
    WipeResult { ..hot, activity: none },
    WipeResult { ..hot, measure: none },
    WipeResult { ..hot, measure: Measure { ..measure, efficiency: 0.5 } },
    WipeResult { ..hot, measure: Measure { ..measure, area: 50 } },
    WipeResult { ..hot, measure: Measure { ..measure, action_level: 60 } },
    WipeResult { ..unsure, activity: clean.activity },
    WipeResult { ..clean, activity: unsure.activity },
    WipeResult { ..alone, activity: clean.activity },
  )
  upload = Upload { ..upload_of("b"), wipes: [wrong] }
  expect rule_broken_by((state, tx) => add(edit state, edit tx, upload))
    == "an upload has wipes, which deserve their outcomes"
}

test "every wipe of a measured upload is measured" {
  (measured, plain) = (measured_upload(0, "10").wipes, upload_of("b").wipes)
  upload = Upload { ..upload_of("b"), wipes: each(measured + plain, plain + measured) }
  expect rule_broken_by((state, tx) => add(edit state, edit tx, upload))
    == "every wipe of a measured upload is measured"
}

test "no wipe is counted over 24 hours after it's saved" {
  var upload = unpaired_upload()
  upload.wipes[0].wipe.counted_at = now + 24h
  expect is_allowed((state, tx) => add(edit state, edit tx, upload))
  upload.wipes[0].wipe.counted_at += 1us
  expect rule_broken_by((state, tx) => add(edit state, edit tx, upload))
    == "no wipe is counted over 24 hours after it's saved"
}

test "an upload with no wipes isn't saved" {
  expect not is_allowed((state, tx) => add(edit state, edit tx, Upload {
    ..upload_of("b"),
    wipes: [],
  }))
}

test "an upload is saved with a mail just when it has a flagged, unpaired or inconclusive wipe" {
  (upload, needs_mail) = each(
    (upload_of("b", 50), true),
    (unpaired_upload(), true),
    (upload_of("b"), false),
    (measured_upload(50, "100"), true),
    (measured_upload(0, "2"), true),
    (measured_upload(0, "10"), false),
  )
  has_mail = each(true, false)
  allowed = is_allowed((state, tx) => {
    state.uploads.insert("second", upload)
    if has_mail { MailQueue {}.add(edit tx, "second", "second") }
  })

  expect allowed == (needs_mail == has_mail)
}

test "a new upload can't pass for an old one, whose unpaired wipes needed no mail" {
  upload = Upload { ..unpaired_upload(), mails_unpaired: false }
  expect rule_broken_by((state, tx) => add(edit state, edit tx, upload))
    == "a new upload needs a mail unless it's all conclusively cleared"
}

test "an upload has one mail, which is about that upload" {
  about: List<Text> = each(["waiting"], ["second", "second"])
  expect rule_broken_by((state, tx) => {
    state.uploads.insert("second", upload_of("b", 50))
    for id in about { MailQueue {}.add(edit tx, "second", id) }
  }) == "an upload is saved with a mail just when it needs one"
}

test "a mail that's needed is marked as sent once, and stays so" {
  expect is_allowed((state, tx) => state.mailed_at.put("waiting", tx.now))
  expect not is_allowed((state, tx) => state.mailed_at.put("waiting", tx.now - 1s))
  expect not is_allowed((state, tx) => state.mailed_at.put("first", tx.now))
  expect not is_allowed((state, tx) => state.mailed_at.put("missing", tx.now))
  expect not is_allowed((state, tx) => state.mailed_at.put("sent", tx.now))
  expect not is_allowed((state, _) => state.mailed_at.remove("sent"))
}

test "a mail that's still queued isn't marked as sent" {
  expect rule_broken_by((state, tx) => {
    add(edit state, edit tx, upload_of("b", 50))
    state.mailed_at.put("second", tx.now)
  }) == "a mail that's still queued isn't marked as sent"
}

test "a withdrawal says who made it and when, and stays so" {
  right = Withdrawal { by: "ann", at: now, reason: "Wrong file" }
  expect is_allowed((state, _) => state.withdrawals.put("first", right))
  expect rule_broken_by((state, _) => match each(0..6) {
    0 => state.withdrawals.put("first", Withdrawal { ..right, by: "bo" })
    1 => state.withdrawals.put("first", Withdrawal { ..right, at: now - 1s })
    2 => state.withdrawals.put("missing", right)
    3 => state.withdrawals.put("sent", right)
    4 => _ = state.withdrawals.update("sent", withdrawal => { withdrawal.reason = "Other" })
    else => state.withdrawals.remove("sent")
  }) == "a withdrawal says who made it and when, and stays so"
}

test "a form is found by its file and fields, whatever its results were" {
  var state = State {}, earlier = upload_of("a", 50)
  earlier.wipes[0].outcome = upload_of("a").wipes[0].outcome
  earlier.wipes[0].wipe.half_life = 6_600.0
  state.uploads.insert("first", earlier)

  var again = upload_of("a", 50)
  expect state.find_same(again) is some(("first", _))
  match each(0..5) {
    0 => again.file = fake_file("b")
    1 => again.wipes[0].surface = "Sink"
    2 => again.wipes[0].nuclide = "H-3"
    3 => again.wipes[0].measure = Measure { efficiency: 1, area: 100, action_level: 10 }
    else => again.wipes[0].wipe.collected_at -= 1us
  }

  expect state.find_same(again) is none
}
