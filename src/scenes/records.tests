// An upload stays on record with its file, once, whatever fails.
import tasks
import server/scenarios { becomes_true, checkpoint, power_loss, start, wait }
import ./helpers {
  ann, bo, five_wipes, four_wipes, mail_status, measured, one_wipe, record_in, upload,
  upload_flagged, with_server,
}

with scenarios

// Keeping an upload

test "an upload and its file outlast a power failure, and a colleague can read them" {
  with_server(() => {
    saved = upload(four_wipes)
    expect saved.status() == 201
    power_loss()
    start([])

    id = saved.text_at("id")
    expect record_in(bo.get("/uploads/{id}")) == record_in(saved)
    expect saved.text_at("uploaded_by") == "ann"
    expect bo.get("/uploads/{id}/file").body == four_wipes
    expect bo.get("/uploads/other").status() == 404
    expect bo.get("/uploads/other/file").status() == 404
  })
}

test "a report describes the raw file, which comes back as a CSV attachment" {
  with_server(() => {
    saved = upload(one_wipe)
    expect saved.status() == 201
    expect saved.text_at("file.name") == "run.csv" and saved.int_at("file.bytes") == 127
    expect saved.text_at("file.sha256")
      == "e8ebe863a8abe71db9ad6afae4208f31c62e1d53afec073f3edc2c4901f290d6"

    raw = ann.get("/uploads/{saved.text_at("id")}/file")
    expect raw.body == one_wipe and raw.header("content-type") == "text/csv"
    expect raw.header("content-disposition")
      == `attachment; filename="run.csv"; filename*=UTF-8''run.csv`
  })
}

test "a full disk gets 507" {
  with_server(() => {
    scenarios.set_disk_fault(:full)
    expect upload_flagged().status() == 507
  })
}

// This runs many times, each with a different crash, disk fault or relay fault inside `simulate`.
test "whatever fails, an upload is recorded once with its file, and the officer is told" {
  set_time_limit(5m)
  with_server(() => {
    since = checkpoint()
    first = simulate(() => {
      reply = upload(four_wipes)
      wait(1s)  // The mail is sent in this time.
      reply
    })

    // A client that got no reply can't tell if its upload was saved, so it sends it again.
    saved = upload(four_wipes)
    if first.end is :status(201) { expect record_in(saved) == record_in(first) }
    expect ann.get("/uploads").int_at("uploads.size") == 1
    expect ann.get("/uploads/{saved.text_at("id")}/file").body == four_wipes

    // The mail may arrive twice, but then with one id, so that a mailbox can hide the second.
    expect becomes_true(30m, () => mail_status(saved) == "sent")
    ids = since.outgoing_calls("MAIL officer@example.com").map(sent => sent.header("message-id"))
    expect ids.first() is some(id) and ids.all(other => other == id)
  })
}

// A form that's sent again

test "a form that's sent again gets the first record, and a corrected one gets its own" {
  with_server(() => {
    first = upload(four_wipes)
    again = upload(four_wipes, by: bo)
    expect again.status() == 200 and record_in(again) == record_in(first)

    corrected = upload(four_wipes, ["nuclide.W1=H-3"])
    expect corrected.status() == 201
    expect ann.get("/uploads").int_at("uploads.size") == 2
    expect record_in(ann.get("/uploads/{first.text_at("id")}")) == record_in(first)
    for saved in [first, corrected] {
      expect ann.get("/uploads/{saved.text_at("id")}/file").body == four_wipes
    }
  })
}

test "a repeat may name its file and spell its fields another way, but not change the file's bytes" {
  with_server(() => {
    first = upload(one_wipe)
    renamed = upload(one_wipe, by: bo, file_name: "other.csv")
    respelled = upload(one_wipe, ["nuclide=tc-99m", "surface.W1=W1"], by: bo)
    for again in [renamed, respelled] {
      expect again.status() == 200 and record_in(again) == record_in(first)
      expect again.text_at("uploaded_by") == "ann" and again.text_at("file.name") == "run.csv"
    }

    other = upload(one_wipe.replace("\n", "\r\n"))
    expect other.status() == 201 and other.int_at("file.bytes") == 130
  })
}

test "a form is a repeat only if each wipe gets the same amounts, by value" {
  with_server(() => {
    since = checkpoint()
    first = upload(five_wipes, measured)
    same: List<List<Text>> = [["efficiency=0.250", "area_cm2=100"], ["action_level.W5=2000.0"]]
    for changes in same {
      again = upload(five_wipes, measured + changes)
      expect again.status() == 200 and record_in(again) == record_in(first)
    }

    wait(1m)
    expect since.outgoing_calls("MAIL").size == 1

    raised = upload(five_wipes, measured + ["action_level=2500"])
    expect raised.status() == 201 and raised.text_at("wipes.1.finding") == "within"
    for name in ["efficiency", "area_cm2", "action_level"] {
      expect upload(five_wipes, measured + ["{name}.W5=1"]).status() == 201
    }

    expect upload(five_wipes).status() == 201
  })
}

test "when two technicians send the same form at once, it's recorded once" {
  with_server(() => {
    people = [ann, bo]
    replies = simulate(only: [], () => tasks.map_index(2, i => upload(four_wipes, by: people[i])))
    expect replies.map(reply => reply.status()).sorted() == [200, 201]
    expect record_in(replies[0]) == record_in(replies[1])
    expect people[0].get("/uploads/{replies[0].text_at("id")}/file").body == four_wipes
  })
}
