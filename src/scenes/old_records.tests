// Data that earlier builds wrote still opens, and reads as it did. Each test/before-* folder is
// named for the change that its build came before. It has that build's data folder in data/, and
// beside that any of its replies that are compared byte for byte.
import server/scenarios { checkpoint, consistently, last_as_reply, wait }
import ./helpers {
  ann, background, figure, file_of, five_wipes, ids_in, judged, measured, measured_iodine,
  only_mail_for, report_once_withdrawn, statuses, two_pm, upload, upload_flagged, wipe, with_server,
  with_server_on, withdraw,
}

with scenarios

// Before unpaired wipes were mailed

// It has four uploads.
const before_unpaired_mail = embed "../../test/before-unpaired-mail/data/"
const unpaired_id = "06647b3d1be42974304b15ac8fce2410"
const long_count_id = "06647b3d1befe0c72a7c3bc2542c36d7"
const next_year_id = "06647b3d3b10a0dc106c58f380f58eb9"
const unsent_id = "06647b3d3b04e8bade9961e2a1c4491b"  // The relay was down.

// Waits until the desk has sent what it's going to, which is the one mail that it owed.
fn expect_only_the_unsent_mail() {
  wait(1m)
  expect ann.get("/uploads/{unsent_id}").text_at("mail") == "sent"
  mails = scenarios.Checkpoint {}.outgoing_calls("MAIL")
  expect mails.size == 1 and last_as_reply(mails).contains(unsent_id)
  expect last_as_reply(mails).header("subject") == "Wipe tests: 1 surface flagged, 1 unpaired"
}

test "an old record that needed no mail gets none, even if its form is sent again" {
  with_server_on(before_unpaired_mail, () => {
    expect_only_the_unsent_mail()
    since = checkpoint()
    saved = ann.get("/uploads/{unpaired_id}")
    expect statuses(saved) == ["unpaired"] and saved.text_at("mail") == "not_needed"

    file = file_of([wipe(9_000_000, background: "b1", remark: "")])
    expect ann.get("/uploads/{unpaired_id}/file").body == file
    again = upload(file, ["nuclide=H-3", "surface.W1=Hot lab floor"])
    expect again.status() == 200 and again.body == saved.body
    expect consistently(1m, () => since.outgoing_calls("MAIL").is_empty())
  })
}

test "an old record keeps its figures, and is the answer to its form" {
  with_server_on(before_unpaired_mail, () => {
    expect_only_the_unsent_mail()
    since = checkpoint()
    saved = ann.get("/uploads/{long_count_id}")
    expect statuses(saved) == ["flagged", "flagged"] and saved.text_at("mail") == "sent"
    expect figure(saved, "wipes.0.decay_factor", places: 9) == "5.481573505"

    file = file_of([wipe(105, "600", remark: ""), wipe(107, "600")], background(100, "600"))
    again = upload(file, ["nuclide=O-15", "collected_at={two_pm}"])
    expect again.status() == 200 and again.body == saved.body
    expect consistently(1m, () => since.outgoing_calls("MAIL").is_empty())
  })
}

test "an old record of a wipe from next year stays, though its form is now refused" {
  with_server_on(before_unpaired_mail, () => {
    expect_only_the_unsent_mail()
    file = file_of([wipe(100, counted_at: "2028-01-05T14:00:00Z", remark: "")])
    again = upload(file, ["nuclide=H-3"])
    expect again.text_at("error") == "counted_in_future"
    expect statuses(ann.get("/uploads/{next_year_id}")) == ["cleared"]
  })
}

// Before wipes were measured

// It has one upload, of `five_wipes`, whose mail was sent.
const before_measuring = embed "../../test/before-measuring/data/"
const before_measuring_report: [u8] = embed "../../test/before-measuring/report.json"
const before_measuring_list: [u8] = embed "../../test/before-measuring/list.json"
const five_wipes_id = "06647bd1165a51f8aca4248029482660"

test "a record from before wipes were measured reads just as it did, and answers its form" {
  with_server_on(before_measuring, () => {
    expect ann.get("/uploads/{five_wipes_id}").bytes() == before_measuring_report
    expect ann.get("/uploads").bytes() == before_measuring_list
    again = upload(five_wipes)
    expect again.status() == 200 and again.bytes() == before_measuring_report
    expect consistently(1m, () => scenarios.Checkpoint {}.outgoing_calls("MAIL").is_empty())
  })
}

test "measuring an old record's file makes a new record, with the same results in counts" {
  with_server_on(before_measuring, () => {
    since = checkpoint()
    (earlier, saved) = (ann.get("/uploads/{five_wipes_id}"), upload(five_wipes, measured))
    for n in 0..5 {
      expect saved.json_at("wipes.{n}")
        .starts_with(earlier.json_at("wipes.{n}").trim_suffix("}") + ",")
    }

    expect only_mail_for(saved, since).contains(saved.text_at("id"))
    expect ann.get("/uploads/{five_wipes_id}").bytes() == before_measuring_report
  })
}

test "a form whose amounts are all blank gets the report that it did before wipes were measured" {
  with_server(() => {
    report = upload(five_wipes, measured + ["efficiency=", "area_cm2=", "action_level="])
    expect report.body.contains(`"unpaired":1,"mail":`)
    expect before_measuring_report.ends_with(`"wipes":` + report.json_at("wipes") + "}")
  })
}

// Before uploads could be withdrawn

// It has two uploads of `one_wipe`, one plain and one measured, and both mails were sent.
const before_withdrawals = embed "../../test/before-withdrawals/data/"
const before_withdrawals_plain: [u8] = embed "../../test/before-withdrawals/report-plain.json"
const before_withdrawals_measured: [u8] = embed "../../test/before-withdrawals/report-measured.json"
const before_withdrawals_list: [u8] = embed "../../test/before-withdrawals/list.json"
const plain_id = "06647cdc8f83392478b25d11e7e27fce"
const measured_id = "06647cdc9f13984b794fee45db6ff984"

test "records from before withdrawals read just as they did, and answer their forms" {
  with_server_on(before_withdrawals, () => {
    expect ann.get("/uploads/{plain_id}").bytes() == before_withdrawals_plain
    expect ann.get("/uploads/{measured_id}").bytes() == before_withdrawals_measured
    expect ann.get("/uploads").bytes() == before_withdrawals_list
    expect upload_flagged().bytes() == before_withdrawals_plain
      and upload_flagged(measured).bytes() == before_withdrawals_measured
    expect consistently(1m, () => scenarios.Checkpoint {}.outgoing_calls("MAIL").is_empty())
  })
}

test "an old record can be withdrawn, and keeps its findings" {
  with_server_on(before_withdrawals, () => {
    saved = ann.get("/uploads/{measured_id}")
    withdrawn = withdraw("bo", saved, "Wrong level")
    expect withdrawn.body
      == report_once_withdrawn(saved, "bo", withdrawn.text_at("withdrawn_at"), "Wrong level")
    expect withdrawn.int_at("within") == 1
      and judged(withdrawn, 0) == "flagged within 120.02 393.96"
    expect ids_in(ann.get("/uploads")) == [plain_id]
    again = upload_flagged()
    expect again.status() == 200 and again.bytes() == before_withdrawals_plain
  })
}

// Before a background could be too high

// It has one measured upload of I-131, with B1 at 9,000 counts and W1 at 5,000.
const before_too_high = embed "../../test/before-background-too-high/data/"
const before_too_high_report: [u8] = embed "../../test/before-background-too-high/report.json"
const high_background_id = "06647e23266681ad9fdcbbad6f59a0c0"

test "an old record whose background was too high stays cleared, until its form is sent anew" {
  with_server_on(before_too_high, () => {
    earlier = ann.get("/uploads/{high_background_id}")
    expect earlier.bytes() == before_too_high_report
    expect judged(earlier, 0) == "cleared within -16000.00 1815.27"
    expect earlier.text_at("mail") == "not_needed"

    file = file_of([wipe(5_000)], background(9_000))
    again = upload(file, measured_iodine)
    expect again.status() == 200 and again.bytes() == before_too_high_report
    expect consistently(1m, () => scenarios.Checkpoint {}.outgoing_calls("MAIL").is_empty())

    since = checkpoint()
    expect withdraw("ann", earlier, "Dirty background").status() == 200
    saved = upload(file, measured_iodine)
    expect statuses(saved) == ["unpaired"]
    expect only_mail_for(saved, since).contains("- W1 (wipe W1, background_too_high)")
  })
}
