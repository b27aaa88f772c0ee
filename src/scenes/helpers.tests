// What the scenes in this folder share. A scene runs the real server on a simulated network, disk
// and clock, which starts just after 2027-03-01T09:00:00Z. Each other file here is one subject.
import json
import multipart
import server/access_test
import server/attachments
import server/scenarios {
  Reply, TestClient, as_user, becomes_true, consistently, last_as_reply, mail_relay_address,
  stored_rows,
}
import ../main

// Starting the desk

pub fn with_server(scene: fn()) { with_server_on([], scene) }

// Starts the desk on a data folder that has these files.
pub fn with_server_on(folder: [(Str, [u8])], scene: fn()) {
  paths = folder.map(file => "data/{file.0}")
  files = List.filled_by(paths.size, i => (paths[i][..], folder[i].1))
  scenarios.run(main.main, settings: usual_settings(), files: files, scene)
}

pub fn with_quota(quota: attachments.Options, scene: fn()) {
  scenarios.run(() => {
    main.serve(quota)
    0
  }, settings: usual_settings(), scene)
}

pub fn usual_settings() -> List<Text> {
  technicians = ["ann", "bo", access_test.names[0], access_test.names[1]]
  [
    "TOKENS={technicians.map(name => "{name}:{token_of(name)}").join(",")}",
    "SMTP={mail_relay_address("smtp")}",
    "MAIL_FROM=desk@example.com",
    "OFFICER_EMAIL=officer@example.com",
  ]
}

// Callers

fn token_of(name: Str) -> Text { "{name}-0123456789abcdef" }

pub fn signed_in(name: Str) -> TestClient {
  as_user(name).with_header("authorization", "Bearer {token_of(name)}")
}

pub const ann = signed_in("ann")
pub const bo = signed_in("bo")

// One of those two, for a test that generates its callers.
pub type Holder = ann | bo

// Counter files

pub const two_pm = "2027-01-05T14:00:00Z"

// A row of a counter's file. Its cells are written as they're given, so a test can spoil one.
pub data Vial { counts: Int, seconds: Text, counted_at: Text, background: Text, remark: Text? }

pub fn wipe(
  counts: Int,
  seconds: Str = "60",
  counted_at: Str = two_pm,
  background: Str = "B1",
  remark: Str? = none,
) -> Vial {
  Vial { counts, seconds, counted_at, background, remark }
}

pub fn background(counts: Int, seconds: Str = "60", counted_at: Str = two_pm) -> Vial {
  Vial { counts, seconds, counted_at, background: "", remark: none }
}

// A file with the background B1 on line 2, and then the wipes W1, W2 and so on. It has a column of
// remarks if any wipe has one, even an empty one.
pub fn file_of(wipes: [Vial], b1: Vial = background(100)) -> Text {
  has_remarks = wipes.any(vial => vial.remark is not none)
  var file = "id,kind,counts,seconds,counted_at,background"
  if has_remarks { file.add(",remark") }
  for n, vial in [b1] + wipes {
    file.add(if n == 0 { "\nB1,background" } else { "\nW{n},wipe" })
    file.add(",{vial.counts},{vial.seconds},{vial.counted_at},{vial.background}")
    if has_remarks { file.add(",{vial.remark else ""}") }
  }

  file + "\n"
}

// Its wipe is flagged if it's Tc-99m, and cleared if it's I-131.
pub const one_wipe = file_of([wipe(115)])

// W1 is over its threshold only once it's corrected. W2 counted more, but has a higher background.
pub const four_wipes = """
  id,kind,counts,seconds,counted_at,background
  B1,background,100,60,2027-01-05T13:50:00Z,
  B2,background,1200,600,2027-01-05T13:51:00Z,
  W1,wipe,115,60,2027-01-05T14:00:00Z,B1
  W2,wipe,125,60,2027-01-05T14:01:00Z,B2
  W3,wipe,9000,60,2027-01-05T14:02:00Z,B3
  W4,wipe,9000,0,2027-01-05T14:03:00Z,B1
  """

pub const five_wipes =
  file_of([wipe(115), wipe(350), wipe(349), wipe(90), wipe(100, background: "")])

// Forms

const usual_fields: List<Text> = ["nuclide=Tc-99m", "collected_at=2027-01-05T08:00:00Z"]
pub const measured: List<Text> = ["efficiency=0.25", "action_level=2000"]
pub const measured_iodine = measured + ["nuclide=I-131"]
pub const late_fluorine: List<Text> = ["nuclide=F-18", "collected_at=2027-01-04T20:00:00Z"]

// Uploads the file with the usual fields and these, each written as "name=value". Of two with the
// same name, only the later is sent.
pub fn upload(
  file: Str,
  fields: [Text] = [],
  by: TestClient = ann,
  file_name: Str = "run.csv",
) -> Reply {
  var values = Map<Text, Text>()
  for field in usual_fields + fields {
    (name, value) = field.cut('=')
    values[name] = value else panic("a field has a value")
  }

  // The file goes among the fields, since a client may send some on either side of it.
  var parts = List<multipart.Part>()
  for name, value in values { parts.push(:field(name, value)) }
  parts.insert(1, :file("file", file_name, "text/csv", file))
  send_form(parts, by)
}

pub fn upload_flagged(fields: [Text] = []) -> Reply { upload(one_wipe, fields) }
pub fn upload_cleared(fields: [Text] = []) -> Reply { upload(one_wipe, fields + ["nuclide=I-131"]) }

pub fn send_form(parts: [multipart.Part], by: TestClient = ann) -> Reply {
  form = multipart.encode(parts) catch _ { panic("a test's form can be encoded") }
  by.with_header("content-type", form.content_type).call_with_bytes("POST", "/uploads", form.body)
}

pub fn expect_bad_field(reply: Reply, message: Str) {
  expect reply.status() == 422 and reply.text_at("error") == "bad_field"
  expect reply.text_at("message").starts_with(message)
  expect stored_rows("uploads").is_empty()
}

// Reports and the list

pub fn report_of(saved: Reply) -> Reply { ann.get("/uploads/{saved.text_at("id")}") }

pub fn statuses(report: Reply) -> List<Text> {
  List.filled_by(report.int_at("wipes.size"), i => report.text_at("wipes.{i}.status"))
}

pub fn figure(report: Reply, path: Str, places: Int = 2) -> Text {
  (report.json_at(path).to_float() else panic("a figure is a number")).to_fixed(places)
}

// A paired wipe's status, finding, activity and MDA.
pub fn judged(report: Reply, n: Int) -> Text {
  words = ["status", "finding"].map(name => report.text_at("wipes.{n}.{name}"))
  figures = ["dpm_per_100cm2", "mda_dpm_per_100cm2"].map(name => figure(report, "wipes.{n}.{name}"))
  "{words.join(" ")} {figures.join(" ")}"
}

pub fn finding_totals(reply: Reply, prefix: Str = "") -> List<Int> {
  List.filled_by(3, i => reply.int_at(prefix + ["over", "within", "inconclusive"][i]))
}

// All of a report but the state of its mail, which moves on by itself.
pub fn record_in(report: Reply) -> List<Text> {
  ["id", "uploaded_by", "uploaded_at", "file", "wipes"].map(field => report.json_at(field))
}

pub fn ids_in(page: Reply) -> List<Text> {
  List.filled_by(page.int_at("uploads.size"), i => page.text_at("uploads.{i}.id"))
}

// The ids on each page of the list, following `next` until it's null.
pub fn pages_of(query: Str) -> List<List<Text>> {
  var pages = List<List<Text>>(), cursor = ""
  loop {
    page = bo.get("/uploads?{query}&from={cursor}")
    pages.push(ids_in(page))
    if page.json_at("next") == "null" { return pages }
    cursor = page.text_at("next")
  }
}

// Mail

pub fn mail_status(saved: Reply) -> Text { report_of(saved).text_at("mail") }

// Waits until an upload's mail has gone, and returns its report from then.
pub fn once_mailed(saved: Reply) -> Reply {
  expect becomes_true(10s, () => mail_status(saved) == "sent")
  report_of(saved)
}

// Waits for the one mail that an upload is owed.
pub fn only_mail_for(saved: Reply, since: scenarios.Checkpoint) -> Reply {
  expect saved.status() == 201 and saved.text_at("mail") == "waiting"
  expect becomes_true(10s, () => mail_status(saved) == "sent")
  expect consistently(1m, () => since.outgoing_calls("MAIL").size == 1)
  last_as_reply(since.outgoing_calls("MAIL officer@example.com"))
}

// The lines of the officer's latest mail that name a surface, up to the wipes' ids.
pub fn surfaces_mailed(since: scenarios.Checkpoint) -> List<Text> {
  sent = last_as_reply(since.outgoing_calls("MAIL officer@example.com"))
  sent.body.lines().filter(line => line.starts_with("- ")).map(line => Text(line.cut(',').0))
}

// Withdrawals

pub fn withdrawal_path(saved: Reply) -> Text { "/uploads/{saved.text_at("id")}/withdraw" }

pub fn withdraw(name: Str, saved: Reply, reason: Str) -> Reply {
  signed_in(name).post(withdrawal_path(saved), json.object().put("reason", reason).finish())
}

// What a report has to read, once it has gained a withdrawal.
pub fn report_once_withdrawn(report: Reply, name: Str, at: Str, reason: Str) -> Text {
  keys = "\"withdrawn_by\":\"{name}\",\"withdrawn_at\":\"{at}\",\"withdrawn_reason\":\"{reason}\""
  report.body.replace(`,"wipes":`, ",{keys},\"wipes\":")
}
