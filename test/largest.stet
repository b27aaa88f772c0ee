// Sends the built server the largest uploads that its limits allow, measured and not, with every
// wipe flagged, reads each back after a kill, and then withdraws it and sends it again. It runs in
// an empty folder, with PROGRAM, PORT and URL set.
import exec
import json { Json }
import multipart
import settings
import tasks
import web

const token = "ann-0123456789abcdef"
const wipe_count = 1_999  // With their background, that's the most rows that a file may have.
const file_bytes = 1 << 20

data Report is Json {
  id: Text,
  flagged: Int,
  over: Int?,
  mail: Text,
  withdrawn_reason: Text?,
  wipes: List<Wipe>,
}

data Wipe is Json {
  id: Text,
  surface: Text,
  status: Text,
  corrected_net_counts: F64,
  dpm_per_100cm2: F64?,
}

// Starts the server, and waits until it says that it's ready.
fn start() -> exec.Child {
  program = settings.program("PROGRAM") else panic("PROGRAM isn't set")
  options = exec.Start {
    output: :pipe,
    overrides: exec.any_environment(),
    env: [
      exec.Variable { name: "TOKENS", value: "ann:{token}" },
      exec.Variable { name: "SMTP", value: "log" },
      exec.Variable { name: "MAIL_FROM", value: "desk@example.com" },
      exec.Variable { name: "OFFICER_EMAIL", value: "officer@example.com" },
    ],
  }

  :started(server) = exec.start(program, options) else panic("the server didn't start")
  if Exec.stream(server, :output)?.next() is none { panic("the server didn't start") }
  server
}

fn wipe_id(number: Int) -> Text { number.zero_pad(64) }

fn largest_file() -> Text {
  (background, at) = ("B".repeat(64), "2026-03-01T08:00:00Z")
  var file = "id,kind,counts,seconds,counted_at,background,remarks\n"
  for number in 0..wipe_count {
    file.add("{wipe_id(number)},wipe,4294967295,60,{at},{background},{"x".repeat(340)}\n")
  }

  file.add("{background},background,100,1000000,{at},,")
  file + "x".repeat(file_bytes - file.size)
}

// The longest of each amount, which the measured form sends for every wipe and for each.
const amounts: List<(Text, Text)> = [
  ("efficiency", "0.000100"),
  ("area_cm2", "10000.000000"),
  ("action_level", "100000000.000000"),
]

// Each wipe has all of its own fields, and is counted nearly 900 half-lives late.
fn largest_form(file: Str, is_measured: Bool) -> multipart.EncodedForm {
  var fields: List<(Text, Text)> = [("nuclide", "H-3"), ("collected_at", "2026-03-01T07:00:00Z")]
  if is_measured { fields.extend(amounts) }
  for number in 0..wipe_count {
    id = wipe_id(number)
    fields.push(("surface.{id}", number.zero_pad(200)))
    fields.push(("nuclide.{id}", "Tc-99m"))
    fields.push(("collected_at.{id}", "2025-07-19T08:00:00.000000+00:00"))
    if is_measured {
      fields.extend(amounts.map(((name, value)) => ("{name}.{id}", value)))
    }
  }

  var parts: List<multipart.Part> = [:file("file", "n".repeat(255), "text/csv", file)]
  for (name, value) in fields { parts.push(:field(name, value)) }
  multipart.encode(parts)
}

// Some clients give every field these headers too.
fn with_more_headers(body: [u8]) -> List<u8> {
  headers = "Content-Type: text/plain; charset=UTF-8\r\nContent-Transfer-Encoding: 8bit"
  body.replace("\"\r\n\r\n", "\"\r\n{headers}\r\n\r\n")
}

fn main() {
  for is_measured in [false, true] { send_and_read_back(is_measured) }
}

fn send_and_read_back(is_measured: Bool) {
  url = settings.url("URL") else panic("URL isn't set")
  api = web.Client { site: web.site(url), auth: web.bearer_from_secret(token, url) }
  var server = start()
  file = largest_file()
  form = largest_form(file, is_measured)
  body = with_more_headers(form.body)
  saved = api.post("/uploads", :bytes(form.content_type, body)).parse_json<Report>()
  if saved.flagged != wipe_count { panic("{saved.flagged} wipes were flagged") }
  if is_measured and saved.over != wipe_count { panic("not every wipe was over its level") }

  _ = exec.stop(server, :kill, 0s)
  server = start()
  if api.get_json<Report>("/uploads/{saved.id}").wipes != saved.wipes {
    panic("the results changed")
  }

  if api.get("/uploads/{saved.id}/file").text() != file { panic("the file changed") }

  deadline = Clock.monotonic() + 30s
  while api.get_json<Report>("/uploads/{saved.id}").mail != "sent" {
    if Clock.monotonic() > deadline { panic("the mail wasn't sent") }
    _ = tasks.sleep(100ms)
  }

  reason = "r".repeat(200)
  asked = json.object().put("reason", reason).finish()
  withdrawn = api.post("/uploads/{saved.id}/withdraw", :json(asked)).parse_json<Report>()
  if withdrawn.withdrawn_reason != reason { panic("the upload wasn't withdrawn") }
  if withdrawn.wipes != saved.wipes { panic("withdrawing changed the results") }

  again = api.post("/uploads", :bytes(form.content_type, body)).parse_json<Report>()
  if again.id == saved.id { panic("the withdrawn upload is still its form's record") }

  if exec.stop(server, :term, 10s) is not :exited(0) { panic("the server didn't stop cleanly") }
}
