// The activity and the finding that each wipe of a measured form gets, and the amounts they need.
import server/scenarios { becomes_true, checkpoint, consistently, power_loss, start }
import ./helpers {
  ann, background, expect_bad_field, figure, file_of, finding_totals, five_wipes, judged,
  late_fluorine, mail_status, measured, measured_iodine, only_mail_for, record_in, statuses, upload,
  wipe, with_server,
}

with scenarios

test "a measured report gives each paired wipe an activity and a finding, which stay on record" {
  with_server(() => {
    report = upload(five_wipes, measured)
    expect [0, 1, 2, 3].map(n => judged(report, n)) == [
      "flagged within 120.02 393.96",
      "flagged over 2000.31 393.96",
      "flagged within 1992.31 393.96",
      "cleared within -40.00 393.96",
    ]
    expect figure(report, "wipes.1.bq_per_cm2", places: 6) == "0.333385"
    expect statuses(report)[4] == "unpaired"
      and report.json_at("wipes.4")
        .ends_with(`,"efficiency":0.250000,"area_cm2":100.000000,"action_level":2000.000000}`)
    expect finding_totals(report) == [1, 3, 0]
    expect finding_totals(ann.get("/uploads"), "uploads.0.") == [1, 3, 0]

    expect becomes_true(10s, () => mail_status(report) == "sent")
    kept = ann.get("/uploads/{report.text_at("id")}")
    power_loss()
    start([])
    expect ann.get("/uploads/{report.text_at("id")}").body == kept.body
    expect record_in(kept) == record_in(report)
  })
}

test "a late wipe is inconclusive, flagged or not, unless its count was over the threshold" {
  with_server(() => {
    report = upload(file_of([wipe(100), wipe(123), wipe(124)]), measured + late_fluorine)
    expect [0, 1, 2].map(n => judged(report, n)) == [
      "cleared inconclusive 0.00 180920.41",
      "flagged inconclusive 84511.98 180920.41",
      "flagged over 88186.42 180920.41",
    ]
    expect finding_totals(report) == [1, 0, 2]
  })
}

test "an activity allows for the counting times and the area" {
  with_server(() => {
    file = file_of([wipe(400, seconds: "120")], background(500, seconds: "600"))
    report = upload(file, measured + ["area_cm2.W1=300"])
    expect figure(report, "wipes.0.net_counts") == "300.00"
    expect judged(report, 0) == "flagged within 400.45 51.72"
  })
}

test "a count of one second is within a level that it could detect, and otherwise inconclusive" {
  with_server(() => {
    (file, since) = (file_of([wipe(3, seconds: "1")]), checkpoint())
    passed = upload(file, measured_iodine)
    expect judged(passed, 0) == "cleared within 326.99 1714.86"
    expect figure(passed, "wipes.0.threshold") == "2.14" and passed.text_at("mail") == "not_needed"
    expect consistently(1m, () => since.outgoing_calls("MAIL").is_empty())

    unsure = upload(file, measured_iodine + ["action_level=200"])
    expect judged(unsure, 0) == "cleared inconclusive 326.99 1714.86"
    expect only_mail_for(unsure, since).contains(unsure.text_at("id"))
  })
}

test "a wipe of another nuclide needs its own efficiency and action level" {
  with_server(() => {
    file = file_of([wipe(130)])
    var own: List<Text> = ["nuclide.W1=I-131"]
    expect_bad_field(upload(file, measured + own), "efficiency is needed for the wipe W1")
    own.push("efficiency.W1=0.2")
    expect_bad_field(upload(file, measured + own), "action_level is needed for the wipe W1")
    own.push("action_level.W1=200")
    expect judged(upload(file, measured + own), 0) == "flagged inconclusive 153.28 251.57"
    expect judged(upload(file_of([wipe(160)]), measured + own), 0) == "flagged over 306.56 251.57"
    expect judged(upload(file, measured + ["nuclide.W1=Tc-99m"]), 0)
      == "flagged within 240.04 393.96"
  })
}

test "a bad or missing amount refuses the upload" {
  with_server(() => {
    file = file_of([wipe(130)])
    for value in ["25", "0", "25%", "2.5e-1", "0.2500001"] {
      expect_bad_field(upload(file, measured + ["efficiency={value}"]), "efficiency must be")
    }

    expect_bad_field(upload(file, measured + ["area_cm2=0.5"]), "area_cm2 must be")
    expect_bad_field(upload(file, measured + ["action_level=0"]), "action_level must be")
    unused = upload(file, measured + ["efficiency=25", "efficiency.W1=0.25"])
    expect_bad_field(unused, "efficiency must be")
    only_area = upload(file, ["area_cm2=100"])
    expect_bad_field(only_area, "efficiency is needed for the wipe W1")
  })
}
