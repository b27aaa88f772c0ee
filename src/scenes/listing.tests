// The list of uploads, and its pages.
import server/scenarios { power_loss, start }
import ./helpers {
  ann, four_wipes, ids_in, once_mailed, one_wipe, pages_of, upload, upload_cleared, upload_flagged,
  with_server, withdraw,
}

with scenarios

test "uploads are listed newest first, a page at a time" {
  with_server(() => {
    ids = [1, 2, 3].map(n => upload(four_wipes + "\n".repeat(n)).text_at("id"))
    first = ann.get("/uploads?limit=2")
    expect first.text_at("uploads.0.id") == ids[2] and first.text_at("uploads.1.id") == ids[1]
    second = ann.get("/uploads?limit=2&from={first.text_at("next")}")
    expect second.int_at("uploads.size") == 1 and second.text_at("uploads.0.id") == ids[0]
    expect second.json_at("next") == "null"
  })
}

test "a page has 50 uploads, unless `limit` asks for 1 to 200" {
  with_server(() => {
    ids = List.filled_by(51, i => upload(one_wipe, ["surface.W1=S{i}"]).text_at("id")).reversed()
    first = ann.get("/uploads")
    expect ids_in(first) == ids[..50]
    last = ann.get("/uploads?from={first.text_at("next")}")
    expect ids_in(last) == [ids[50]] and last.json_at("next") == "null"
    expect ids_in(ann.get("/uploads?limit=200")) == ids

    for limit in ["0", "201", "x"] {
      refused = ann.get("/uploads?limit={limit}")
      expect refused.status() == 400 and refused.text_at("error") == "bad_request"
    }
  })
}

test "a withdrawn upload is listed only with all=true, in its usual place" {
  with_server(() => {
    (flagged, cleared) = (once_mailed(upload_flagged()), upload_cleared())
    withdrawn = withdraw("bo", flagged, " Wrong nuclide ")
    if each(false, true) {
      power_loss()
      start([])
    }

    (ordinary, whole) = (ann.get("/uploads"), ann.get("/uploads?all=true"))
    expect ids_in(ordinary) == [cleared.text_at("id")] and not ordinary.contains("withdrawn")
    expect ann.get("/uploads?all=false").body == ordinary.body
    expect ids_in(whole) == [cleared.text_at("id"), flagged.text_at("id")]
    expect whole.json_at("uploads.0") == ordinary.json_at("uploads.0")
    expect whole.json_at("uploads.1") == withdrawn.body.cut_text(`,"wipes":`).0 + "}"
    expect ann.get("/uploads?all=maybe").status() == 400

    expect withdraw("ann", cleared, "Wrong file").status() == 200
    expect ann.get("/uploads").body == `{"uploads":[],"next":null}`
  })
}

test "withdrawals leave each page full, and no empty page at the end" {
  with_server(() => {
    saved = List.filled_by(7, i => upload_cleared(["surface.W1=S{i + 1}"]))
    ids = saved.map(reply => reply.text_at("id"))
    for i in [2, 3, 4, 6] {
      expect withdraw("bo", saved[i], "Wrong file").status() == 200
    }

    expect pages_of("limit=2") == [[ids[5], ids[1]], [ids[0]]]
    expect pages_of("limit=2&all=true")
      == [[ids[6], ids[5]], [ids[4], ids[3]], [ids[2], ids[1]], [ids[0]]]

    expect withdraw("bo", saved[0], "Wrong file").status() == 200
    expect pages_of("limit=2") == [[ids[5], ids[1]]]
  })
}

test "a cursor keeps its place if the upload that it follows is withdrawn" {
  with_server(() => {
    saved = List.filled_by(3, i => upload_cleared(["surface.W1=S{i}"]))
    next = ann.get("/uploads?limit=2").text_at("next")
    expect withdraw("bo", saved[1], "Wrong file").status() == 200
    expect ids_in(ann.get("/uploads?limit=2&from={next}")) == [saved[0].text_at("id")]
  })
}
