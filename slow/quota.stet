// Fills a holder's quota of 100,000 files on the built server. That can take over a minute, and
// 450 MB of disk, so it isn't in test/. Build it, and run it in an empty folder with PROGRAM, PORT
// and URL set.
import exec
import json
import multipart
import settings
import tasks
import web

const max_files = 100_000

fn token_of(name: Str) -> Text { "{name}-0123456789abcdef" }

// Starts the server, and waits until it says that it's ready.
fn start() -> exec.Child {
  program = settings.program("PROGRAM") else panic("PROGRAM isn't set")
  options = exec.Start {
    output: :pipe,
    overrides: exec.any_environment(),
    env: [
      exec.Variable { name: "TOKENS", value: "ann:{token_of("ann")},bo:{token_of("bo")}" },
      exec.Variable { name: "SMTP", value: "log" },
      exec.Variable { name: "MAIL_FROM", value: "desk@example.com" },
      exec.Variable { name: "OFFICER_EMAIL", value: "officer@example.com" },
    ],
  }

  :started(server) = exec.start(program, options) else panic("the server didn't start")
  if Exec.stream(server, :output)?.next() is none { panic("the server didn't start") }
  server
}

// Uploads a file of one clean wipe, and returns the reply, which has to have this status.
fn upload(holder: Str, wipe_id: Str, status: u16) -> json.Doc {
  file = """
    id,kind,counts,seconds,counted_at,background
    B1,background,100,60,2026-01-05T14:00:00Z,
    {wipe_id},wipe,115,60,2026-01-05T14:00:00Z,B1
    """
  form = multipart.encode([
    :file("file", "run.csv", "text/csv", file),
    :field("nuclide", "I-131"),
    :field("collected_at", "2026-01-05T08:00:00Z"),
  ])

  url = settings.url("URL") else panic("URL isn't set")
  api = web.Client { site: web.site(url), auth: web.bearer_from_secret(token_of(holder), url) }
  request = web.Request { method: "POST", body: :bytes(form.content_type, form.body) }
  :response(reply) = api.send("/uploads", request) else panic("there was no reply")
  if reply.status != status { panic("a form got {reply.status}, and not {status}") }
  reply.json()
}

fn main() {
  server = start()
  first_id = upload("ann", "X0", 201).at("id").text()
  _ = tasks.map_index(max_files - 1, max_tasks: 16, n => { _ = upload("ann", "X{n + 1}", 201) })

  if upload("ann", "W1", 403).at("error").text() != "over_quota" { panic("the error is wrong") }
  if upload("ann", "X0", 200).at("id").text() != first_id { panic("a repeat got another record") }

  // This would be a repeat if ann's had been kept.
  _ = upload("bo", "W1", 201)
  if exec.stop(server, :term, 30s) is not :exited(0) { panic("the server didn't stop cleanly") }
}
