// The routes for uploads. Everyone who has a token works for one site, and shares its records.
import error
import json
import streams
import server/attachments
import server/http { Created, Reply, Request, Response, SignedIn }
import server/rules
import server/verbs { Verbs }
import ./assessment { Assessment }
import ./recording { Recorded }
import ./refusal { Refusal }
import ./state { State, Upload, database }
import ./upload_form
import ./views
import ./withdrawal_body

pub fn add_routes(edit router: http.Router<Text>) {
  router.with(http.Options { max_body: upload_form.max_form_bytes }, group => {
    group.write("POST /uploads", add)
  })

  router.write("POST /uploads/:id/withdraw", withdraw)
  router.read("GET /uploads", list)
  router.read("GET /uploads/:id", show)
  router.stream("GET /uploads/:id/file", download)
}

fn add(caller: SignedIn<Text>, request: Request, body: http.Body) -> Response {
  form = upload_form.read(request.header("content-type"), body.bytes)
  assessment = Assessment.of(form, Clock.now()) catch refusal { return refuse(refusal) }
  var at: Size = 0
  attachments.create(
    rules.caller(caller),
    caller.id,
    database.upload_folder(),
    upload_form.max_file_bytes,
    () => streams.next_from(form.file, edit at),
    database,
    (state, tx, file) => {
      recorded = recording.record(edit state, edit tx, form.file_name, file, assessment)
      reply_with(state, recorded)
    },
  ) catch error.Error(e) {
    fail unify_quota_errors(e)
  }
}

fn reply_with(state: State, recorded: Recorded) -> Response {
  report = views.report(state, recorded.id, recorded.upload)
  if recorded.is_repeat { http.json_of(200, report) } else { Created(report).respond() }
}

// A holder has a quota of bytes and a quota of files. Past the first, the library fails with 403
// `over_quota`. Past the second it fails with 507, as if the server's disk were full, so that one
// is changed to match the first.
fn unify_quota_errors(take failure: error.Error) -> error.Error {
  if failure.client_code() != "too_many_files" { return failure }
  error.forbidden(code: "over_quota")
}

// This has the same shape as the server's other errors.
fn refuse(refusal: Refusal) -> Response {
  http.json(
    422,
    json.object().put("error", refusal.reason.name).put("message", refusal.message).finish(),
  )
}

// This can safely be repeated, so it ignores an idempotency key, whose repeat would get 409 if the
// report were too large to keep.
fn withdraw(caller: SignedIn<Text>, id: Str, body: http.Body) -> views.Report {
  reason = withdrawal_body.read(body.bytes)
  database.change(rules.caller(caller), (state, tx) => {
    upload = error.found(state.uploads.get(id))
    state.withdraw(tx, id, reason)
    views.report(state, id, upload)
  })
}

type PageSize = Int where 1 <= it <= 200
data Wanted is http.Query { from: Text = "", limit: PageSize = 50, all: Bool = false }

fn list(_: SignedIn<Text>, request: Request, wanted: Wanted) -> views.Page {
  database.read(request, state => {
    newest_first = state.uploads.all().reversed()
    page =
      newest_first.page(wanted.from, wanted.limit, (id, upload) => entry(state, id, upload, wanted))
    views.Page { uploads: page.items, next: page.next }
  })
}

// An upload's entry in the list, or none if it's left out.
fn entry(state: State, id: Str, upload: Upload, wanted: Wanted) -> views.Summary? {
  claim (result is none) == (state.withdrawals.row(id) is not none and not wanted.all)

  if not wanted.all and state.withdrawals.has(id) { return none }
  views.summary(state, id, upload)
}

fn show(_: SignedIn<Text>, request: Request, id: Str) -> views.Report {
  database.read(request, state => views.report(state, id, error.found(state.uploads.get(id))))
}

fn download(_: SignedIn<Text>, edit out: http.Stream, request: Request, id: Str) {
  upload = database.read(request, state => error.found(state.uploads.get(id)))
  attachments.send(
    request,
    database.upload_folder(),
    upload.file,
    "text/csv",
    upload.file_name,
    edit out,
  )
}
