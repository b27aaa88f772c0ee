// Which forms and counter files are taken, and how the others are refused. The details of reading
// them are tested beside the modules that do it.
import multipart
import server/scenarios { Reply, checkpoint, power_loss, start, stored_rows }
import ./helpers {
  ann, expect_bad_field, figure, file_of, finding_totals, four_wipes, measured, one_wipe,
  only_mail_for, record_in, report_of, send_form, statuses, two_pm, upload, wipe, with_server,
}

with scenarios

// The form

test "an upload that's refused says why, and nothing of it is kept" {
  with_server(() => {
    early = upload(four_wipes, ["collected_at.W3=2027-01-05T14:02:01Z"])
    expect early.status() == 422 and early.text_at("error") == "counted_before_collected"
    expect early.text_at("message").starts_with("the wipe W3 was counted at 2027-01-05T14:02:00")
    late = upload(four_wipes, ["collected_at.W1=2026-01-05T08:00:00Z"])
    expect late.text_at("error") == "too_decayed"
    expect upload(four_wipes, ["nuclide.W9=H-3"]).text_at("error") == "bad_field"
    expect upload(four_wipes + "\nW5,wipe").text_at("error") == "bad_file"
    expect stored_rows("uploads").is_empty()
  })
}

test "a form needs one file, of a size that's allowed" {
  with_server(() => {
    file: multipart.Part = :file("file", "run.csv", "text/csv", "counts")
    expect ann.post("/uploads", `{}`).status() == 415
    expect send_form([:field("nuclide", "H-3")]).text_at("error") == "no_file"
    expect send_form([file, file]).status() == 413
    expect upload("x".repeat((1 << 20) + 1)).text_at("error") == "file_too_large"
    expect send_form([:file("file", "x".repeat(256), "", "counts")]).text_at("error")
      == "bad_file_name"
    expect stored_rows("uploads").is_empty()
  })
}

test "a file of 2,000 wipes may have all six fields for each, beside the five shared ones" {
  set_time_limit(2m)
  with_server(() => {
    var file = "id,kind,counts,seconds,counted_at,background\n", fields: List<Text> = ["area_cm2=1"]
    for n in 0..2_000 {
      file.add("{n},wipe,100,60,{two_pm},\n")
      fields.extend(["surface.{n}=Sink", "nuclide.{n}=H-3", "collected_at.{n}={two_pm}"])
      fields.extend(["efficiency.{n}=0.5", "area_cm2.{n}=50", "action_level.{n}=20"])
    }

    saved = upload(file, measured + fields)
    expect saved.status() == 201 and saved.int_at("unpaired") == 2_000
    expect finding_totals(saved) == [0, 0, 0]
  })
}

test "a collection time needs its offset, but not its seconds" {
  with_server(() => {
    expect_bad_field(upload(one_wipe, ["collected_at=2027-01-05T08:00"]), "collected_at must be")

    saved = upload(one_wipe, ["collected_at=2027-01-05T08:00Z"])
    expect saved.status() == 201 and figure(saved, "wipes.0.corrected_net_counts") == "30.00"
    for again in [
      upload(one_wipe),
      upload(one_wipe, ["collected_at=2027-01-05T09:00+01:00"]),
      upload(one_wipe, ["collected_at.W1=2027-01-05T08:00Z"]),
    ] {
      expect again.status() == 200 and record_in(again) == record_in(saved)
    }
  })
}

test "a collection time from before the year 0 is kept and mailed, like any other" {
  with_server(() => {
    (since, long_ago) = (checkpoint(), "-016000-01-05T08:00:00.000Z")
    saved = upload(file_of([wipe(200)]), ["nuclide=C-14", "collected_at={long_ago}"])
    expect saved.text_at("wipes.0.collected_at") == long_ago
    expect figure(saved, "wipes.0.decay_factor", places: 0) == "9"
    expect only_mail_for(saved, since).contains("collected {long_ago}")

    power_loss()
    start([])
    expect record_in(report_of(saved)) == record_in(saved)
  })
}

test "a flagged surface isn't named by a space that was pasted in" {
  with_server(() => {
    expect upload(four_wipes, ["surface.W1=\u{3000}"]).text_at("wipes.0.surface") == "W1"
    expect upload(four_wipes.replace("W1", "\u{a0}")).status() == 422
  })
}

// The counter file

fn expect_bad_file(reply: Reply, line: Int) {
  expect reply.status() == 422 and reply.text_at("error") == "bad_file"
  expect reply.text_at("message").contains("line {line}")
}

test "a file whose lines end in a lone CR is refused at its first line" {
  with_server(() => expect_bad_file(upload(one_wipe.replace("\n", "\r")), line: 1))
}

test "ditto marks in a column that's ignored don't make a contaminated wipe vanish" {
  with_server(() => {
    file = """
      id,kind,counts,seconds,counted_at,background,remark
      B1,background,100,60,2027-01-05T13:50:00Z,,Hot lab
      W1,wipe,100,60,2027-01-05T14:00:00Z,B1,"
      W2,wipe,9000,60,2027-01-05T14:01:00Z,B1,"
      """
    reply = upload(file)
    expect reply.status() == 422 and reply.text_at("error") == "bad_file"
    expect reply.text_at("message").contains("line 3")
    expect stored_rows("uploads").is_empty()
  })
}

test "ditto marks are refused even if the row that they take in is itself malformed" {
  with_server(() => {
    hidden: Text = each(
      "W2,Wipe,9000,60,{two_pm},B1,\"",
      "W2,wipe,9000,60,01/05/2027 14:00,B1,\"",
      "W2,wipe,9000,60,{two_pm},\"",
    )
    file = file_of([wipe(100, remark: "\"")]) + "{hidden}\n"
    expect_bad_file(upload(file, ["nuclide=H-3"]), line: 3)
    expect stored_rows("uploads").is_empty()
  })
}

test "a remark may have commas and quotes, but not a line break" {
  with_server(() => {
    file = file_of([wipe(100, remark: `"spill, 2"" wide"`)])
    saved = upload(file, ["nuclide=H-3"])
    expect saved.status() == 201 and statuses(saved) == ["cleared"]
    expect saved.text_at("mail") == "not_needed"
    expect_bad_file(upload(file.replace("spill, ", "spill,\n"), ["nuclide=H-3"]), line: 3)
  })
}

// Adds a row W2 of 9,000 counts, whose kind is `background`, to `one_wipe`.
fn with_second_background(naming: Str) -> Text {
  one_wipe + "W2,background,9000,60,{two_pm},{naming}\n"
}

test "a wipe that's labeled as a background is refused, even if the one that it names is missing" {
  with_server(() => {
    reply = upload(with_second_background(naming: each("B1", "B9")), ["nuclide=I-131"])
    expect reply.status() == 422 and reply.text_at("error") == "bad_file"
    expect reply.text_at("message").contains("W2")
    expect stored_rows("uploads").is_empty()
  })
}

test "a background that no wipe uses, or that names itself, is taken" {
  with_server(() => {
    filled_down = one_wipe.replace("{two_pm},\n", "{two_pm},B1\n")
    saved = upload(each(with_second_background(naming: ""), filled_down), ["nuclide=I-131"])
    expect saved.status() == 201 and statuses(saved) == ["cleared"]
    expect saved.text_at("wipes.0.id") == "W1"
  })
}
