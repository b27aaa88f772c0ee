// These tests run the real server on a simulated network, disk and clock.
import multipart
import server/scenarios { Reply, TestClient, anonymous, as_user, power_loss, start, stored_rows }

with scenarios

fn with_server(scene: fn()) {
  scenarios.run(main, settings: ["TOKENS=ann:ann-0123456789abcdef,bo:bo-0123456789abcdef"], scene)
}

fn signed_in(name: Str) -> TestClient {
  as_user(name).with_header("authorization", "Bearer {name}-0123456789abcdef")
}

fn send_form(client: TestClient, parts: [multipart.Part]) -> Reply {
  form = multipart.encode(parts)
  client.with_header("content-type", form.content_type)
    .call_with_bytes("POST", "/uploads", form.body)
}

fn upload(client: TestClient, file: Str) -> Reply {
  send_form(client, [:file("file", "run.csv", "text/csv", file)])
}

test "an upload and its file outlast a power failure, and a colleague can read them" {
  with_server(() => {
    saved = upload(signed_in("ann"), "counts")
    expect saved.status() == 201
    power_loss()
    start([])

    (bo, id) = (signed_in("bo"), saved.text_at("id"))
    expect bo.get("/uploads/{id}").body == saved.body
    expect saved.text_at("uploaded_by") == "ann"
    expect bo.get("/uploads/{id}/file").body == "counts"
    expect bo.get("/uploads/other").status() == 404
    expect bo.get("/uploads/other/file").status() == 404
  })
}

test "uploads are listed newest first, a page at a time" {
  with_server(() => {
    ann = signed_in("ann")
    ids = ["a", "b", "c"].map(file => upload(ann, file).text_at("id"))
    first = ann.get("/uploads?limit=2")
    expect first.text_at("uploads.0.id") == ids[2] and first.text_at("uploads.1.id") == ids[1]
    second = ann.get("/uploads?limit=2&from={first.text_at("next")}")
    expect second.int_at("uploads.size") == 1 and second.text_at("uploads.0.id") == ids[0]
    expect second.json_at("next") == "null"
  })
}

test "nothing can be uploaded or read without a token" {
  with_server(() => {
    id = upload(signed_in("ann"), "counts").text_at("id")
    for stranger in [anonymous(), signed_in("eve")] {
      expect upload(stranger, "counts").status() == 401
      for path in ["/uploads", "/uploads/{id}", "/uploads/{id}/file"] {
        expect stranger.get(path).status() == 401
      }
    }
  })
}

test "a form needs one file, of a size that's allowed" {
  with_server(() => {
    ann = signed_in("ann")
    file: multipart.Part = :file("file", "run.csv", "text/csv", "counts")
    expect ann.post("/uploads", `{}`).status() == 415
    expect send_form(ann, [:field("nuclide", "H-3")]).text_at("error") == "no_file"
    expect send_form(ann, [file, file]).status() == 413
    expect upload(ann, "x".repeat((1 << 20) + 1)).text_at("error") == "file_too_large"
    expect send_form(ann, [:file("file", "x".repeat(256), "", "counts")]).text_at("error")
      == "bad_file_name"
    expect stored_rows("uploads").is_empty()
  })
}

test "the nuclides are listed with their half-lives" {
  with_server(() => {
    listed = signed_in("ann").get("/nuclides")
    expect listed.json_at("nuclides.0") == `{"symbol":"H-3","half_life_seconds":388789632}`
  })
}
