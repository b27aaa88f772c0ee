// How each wipe is decided, and which times refuse an upload.
import server/scenarios { Reply, checkpoint, move_clock, stored_rows }
import ./helpers {
  background, figure, file_of, four_wipes, judged, measured_iodine, only_mail_for, statuses, two_pm,
  upload, wipe, with_server,
}

with scenarios

test "each wipe is flagged, cleared or unpaired, by its own background" {
  with_server(() => {
    report = upload(four_wipes, ["surface.W1=Hot lab sink"])
    expect statuses(report) == ["flagged", "cleared", "unpaired", "unpaired"]
    expect ["flagged", "cleared", "unpaired"].map(status => report.int_at(status)) == [1, 1, 2]
    expect report.text_at("wipes.0.surface") == "Hot lab sink"
    expect ["net_counts", "decay_factor", "corrected_net_counts", "threshold"].map(
      name => figure(report, "wipes.0.{name}")
    ) == ["15.00", "2.00", "30.00", "23.26"]
    expect figure(report, "wipes.1.threshold") == "18.90"
    expect report.json_at("wipes.1.background") == `{"counts":1200,"seconds":600.000}`
    expect report.text_at("wipes.2.reason") == "no_background"
    expect report.text_at("wipes.3.reason") == "zero_counting_time"
  })
}

test "a wipe's own nuclide or collection time changes its correction" {
  with_server(() => {
    expect statuses(upload(four_wipes, ["nuclide.W1=H-3"]))[0] == "cleared"
    expect statuses(upload(four_wipes, ["collected_at.W1=2027-01-05T14:00:00Z"]))[0] == "cleared"
    expect statuses(upload(four_wipes, ["nuclide.W2=F-18"]))[1] == "flagged"
  })
}

// Two wipes that are just over their background, when all three are counted for `seconds`.
fn upload_near_background(nuclide: Str, seconds: Str) -> Reply {
  file = file_of([wipe(105, seconds), wipe(107, seconds)], background(100, seconds))
  upload(file, ["nuclide={nuclide}", "collected_at={two_pm}"])
}

test "a count that lasts several half-lives isn't over-corrected" {
  with_server(() => {
    report = upload_near_background("O-15", "600")
    expect figure(report, "wipes.0.decay_factor", places: 9) == "3.519929311"
    expect figure(report, "wipes.0.threshold") == "23.26"
    expect statuses(report) == ["cleared", "flagged"]
    expect [0, 1].map(n => figure(report, "wipes.{n}.corrected_net_counts")) == ["17.60", "24.64"]

    an_hour = upload_near_background("O-15", "3600")
    expect figure(an_hour, "wipes.0.decay_factor", places: 8) == "20.41670638"
    an_instant = upload_near_background("Cl-36", "0.001")
    expect an_instant.json_at("wipes.0.decay_factor").to_float() is some(factor)
      and 1.0 <= factor < 1.0 + 1e-9
  })
}

test "a wipe that counts far below its background is unpaired, and the others are still decided" {
  with_server(() => {
    since = checkpoint()
    saved =
      upload(file_of([wipe(5_000), wipe(9_100), wipe(20_000)], background(9_000)), measured_iodine)
    expect statuses(saved)[0] == "unpaired"
    expect saved.text_at("wipes.0.reason") == "background_too_high"
    expect not saved.json_at("wipes.0").contains("finding")
    expect judged(saved, 1) == "cleared within 408.74 1815.27"
    expect judged(saved, 2) == "flagged over 44961.79 1815.27"

    sent = only_mail_for(saved, since)
    expect sent.header("subject")
      == "Wipe tests: 1 over the action level, 0 inconclusive; 1 surface flagged, 1 unpaired"
    expect sent.body.lines().join("\n") == """
      These surfaces are over the action level, and so are contaminated.

      - W3 (wipe W3, I-131, collected 2027-01-05T08:00:00.000Z)
        flagged; activity 44961.79, MDA 1815.27, action level 2000.00, all in dpm per 100 cm²

      These wipes are unpaired, so their surfaces are neither flagged nor cleared.

      - W1 (wipe W1, background_too_high)
        5000 counts in 60 s

      Uploaded by ann at {saved.text_at("uploaded_at")}.
      All of the results are at /uploads/{saved.text_at("id")}
      """
  })
}

test "a wipe is cleared down to three thresholds below its background, and no further" {
  with_server(() => {
    (b1, least, threshold) =
      each((background(100), 31, "23.26"), (background(1_000, seconds: "600"), 49, "17.25"))
    since = checkpoint()
    cleared = upload(file_of([wipe(least)], b1), ["nuclide=I-131"])
    expect statuses(cleared) == ["cleared"] and figure(cleared, "wipes.0.threshold") == threshold
    expect cleared.text_at("mail") == "not_needed"
    expect statuses(upload(file_of([wipe(0)], background(0)), ["nuclide=I-131"])) == ["cleared"]

    saved = upload(file_of([wipe(least - 1)], b1), ["nuclide=I-131"])
    expect statuses(saved) == ["unpaired"]
    expect only_mail_for(saved, since).contains("- W1 (wipe W1, background_too_high)")
  })
}

test "a wipe that's too decayed is refused, however high its background is" {
  with_server(() => {
    reply = upload(file_of([wipe(5_000)], background(9_000)), [
      "nuclide=O-15", "collected_at=2027-01-03T14:00:00Z",
    ])
    expect reply.status() == 422 and reply.text_at("error") == "too_decayed"
  })
}

test "a background is used whatever its date, even one that's far after the desk's clock" {
  with_server(() => {
    b1 = background(100, counted_at: each("2017-01-05T14:00:00Z", "2028-01-05T14:00:00Z"))
    saved = upload(file_of([wipe(115)], b1))
    expect saved.status() == 201 and statuses(saved) == ["flagged"]
    expect figure(saved, "wipes.0.corrected_net_counts") == "30.00"
  })
}

// Sets the desk's clock to 2027-01-07T12:00:00Z.
fn set_clock_to_noon() { move_clock(1ms * (1_799_323_200_000 - checkpoint().at)) }

test "a wipe may be counted up to 24 hours after the desk's clock" {
  with_server(() => {
    set_clock_to_noon()
    saved = upload(file_of([wipe(100, counted_at: "2027-01-08T12:00:00Z")]), ["nuclide=H-3"])
    expect saved.status() == 201 and statuses(saved) == ["cleared"]
  })
}

test "a wipe that's counted over 24 hours ahead is refused for that first, paired or not" {
  with_server(() => {
    (counted_at, named, nuclide, collected_at) = each(
      ("2027-01-08T12:00:01Z", "B1", "H-3", "2027-01-05T08:00:00Z"),
      ("2027-01-08T12:00:01Z", "", "H-3", "2027-01-05T08:00:00Z"),
      ("2028-01-05T14:00:00Z", "B1", "I-131", "2027-01-05T08:00:00Z"),
      ("2028-01-05T14:00:00Z", "B1", "Tc-99m", "2027-01-05T08:00:00Z"),
      ("2028-01-05T14:00:00Z", "B1", "H-3", "2029-01-05T08:00:00Z"),
    )
    set_clock_to_noon()
    file = file_of([wipe(100, counted_at: counted_at, background: named)])
    reply = upload(file, ["nuclide={nuclide}", "collected_at={collected_at}"])
    expect reply.status() == 422 and reply.text_at("error") == "counted_in_future"
    expect reply.text_at("message").starts_with("the wipe W1 was counted at")
    expect stored_rows("uploads").is_empty()
  })
}
