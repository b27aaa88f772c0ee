// These tests run the real server on a simulated network, disk and clock.
import multipart
import server/scenarios { Reply, TestClient, anonymous, as_user, power_loss, start, stored_rows }

with scenarios

fn with_server(scene: fn()) {
  scenarios.run(main, settings: ["TOKENS=ann:ann-0123456789abcdef,bo:bo-0123456789abcdef"], scene)
}

fn signed_in(name: Str) -> TestClient {
  as_user(name).with_header("authorization", "Bearer {name}-0123456789abcdef")
}

fn send_form(client: TestClient, parts: [multipart.Part]) -> Reply {
  form = multipart.encode(parts)
  client.with_header("content-type", form.content_type)
    .call_with_bytes("POST", "/uploads", form.body)
}

fn upload(client: TestClient, file: Str) -> Reply {
  send_form(client, [:file("file", "run.csv", "text/csv", file)])
}

test "an upload outlasts a power failure" {
  with_server(() => {
    expect upload(signed_in("ann"), "counts").status() == 201
    power_loss()
    start([])
    expect stored_rows("uploads").size == 1
  })
}

test "an upload needs a token" {
  with_server(() => {
    expect upload(anonymous(), "counts").status() == 401
    expect upload(signed_in("eve"), "counts").status() == 401
  })
}

test "a form needs one file, of a size that's allowed" {
  with_server(() => {
    ann = signed_in("ann")
    file: multipart.Part = :file("file", "run.csv", "text/csv", "counts")
    expect ann.post("/uploads", `{}`).status() == 415
    expect send_form(ann, [:field("nuclide", "H-3")]).text_at("error") == "no_file"
    expect send_form(ann, [file, file]).status() == 413
    expect upload(ann, "x".repeat((1 << 20) + 1)).text_at("error") == "file_too_large"
    expect send_form(ann, [:file("file", "x".repeat(256), "", "counts")]).text_at("error")
      == "bad_file_name"
    expect stored_rows("uploads").is_empty()
  })
}
