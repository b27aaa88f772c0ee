// The routes for uploads. Everyone who has a token works for one site, and shares its records.
import error
import json { Json }
import streams
import unicode
import server/attachments
import server/http { Created, Reply, Request, Response, SignedIn }
import server/jobs { Queue }
import server/rules
import server/saved_state { Tx }
import server/verbs { Verbs }
import ./collection
import ./counter_file
import ./labels { WithdrawalReason }
import ./refusal { Refusal }
import ./state { AlertQueue, State, Upload, database }
import ./survey { WipeResult }
import ./upload_form { UploadForm }
import ./views

pub fn add_routes(edit router: http.Router<Text>) {
  router.with(http.Options { max_body: upload_form.max_form_bytes }, group => {
    group.write("POST /uploads", add)
  })

  router.write("POST /uploads/:id/withdraw", withdraw)
  router.read("GET /uploads", list)
  router.read("GET /uploads/:id", show)
  router.stream("GET /uploads/:id/file", download)
}

fn add(caller: SignedIn<Text>, request: Request, body: http.Body) -> Response {
  form = upload_form.read(request.header("content-type"), body.bytes)
  assessed = assess(form, Clock.now()) catch refusal { return refuse(refusal) }
  var at: Size = 0
  attachments.create(
    rules.caller(caller),
    caller.id,
    database.upload_folder(),
    upload_form.max_file_bytes,
    () => streams.next_from(form.file, edit at),
    database,
    (state, tx, file) => record(edit state, edit tx, form.file_name, file, assessed),
  ) catch error.Error(e) {
    // The library answers the quota of files as it does a full disk, and that of bytes like this.
    if e.client_code() == "too_many_files" { fail error.forbidden(code: "over_quota") }
    fail e
  }
}

fn record(
  edit state: State,
  edit tx: Tx,
  file_name: Str,
  file: attachments.File,
  assessed: Assessed,
) -> Response {
  // These results are then on record with a file of this content, unless the same form already
  // was, in an upload that isn't withdrawn.
  claim if succeeds {
    any id: Text {
      state.uploads.row(id) is some(saved) and saved.file.sha256 == file.sha256 and {
        is_repeat = (old state).uploads.row(id) is not none
        if is_repeat {
          same_fields(saved.wipes, assessed.wipes) and state.withdrawals.row(id) is none
        } else {
          saved.wipes == assessed.wipes
        }
      }
    }
  }

  upload = Upload {
    uploaded_by: tx.user_id,
    uploaded_at: tx.now,
    file_name,
    file,
    wipes: assessed.wipes,
    mails_unpaired: true,
  }

  if state.find_same(upload) is some((id, earlier)) {
    return http.json_of(200, views.report(state, id, earlier))
  }

  id = tx.new_id()
  state.uploads.insert(id, upload)
  if upload.needs_alert() { AlertQueue {}.add(edit tx, id, id) }
  Created(views.report(state, id, upload)).respond()
}

spec fn same_fields(these: [WipeResult], those: [WipeResult]) -> Bool {
  these.size == those.size and every i, one in these {
    one.surface == those[i].surface
      and one.nuclide == those[i].nuclide
      and one.wipe.collected_at == those[i].wipe.collected_at
      and one.measure == those[i].measure
  }
}

// A form's results. The claim takes what's known of them into the change that saves them.
type Assessed { wipes: List<WipeResult> }
  claim @wipes.size > 0 and every wipe in @wipes { wipe.is_sound() }
  claim every wipe in @wipes { (wipe.measure is none) == (@wipes[0].measure is none) }

fn assess(form: UploadForm, now: Moment) -> Assessed {
  claim if succeeds and counter_file.parse(form.file) returns parsed {
    result.wipes.map(wipe => wipe.id) == parsed.wipes.map(row => Text(row.id))
  }

  file = counter_file.parse(form.file)
  Assessed { wipes: survey.assess(file, collection.read_all(form.fields, file.wipes), now) }
}

// This has the same shape as the server's other errors.
fn refuse(refusal: Refusal) -> Response {
  http.json(
    422,
    json.object().put("error", refusal.reason.name).put("message", refusal.message).finish(),
  )
}

// This can safely be repeated, so it ignores an idempotency key, whose repeat would get 409 if the
// report were too large to keep.
fn withdraw(caller: SignedIn<Text>, id: Str, body: http.Body) -> views.Report {
  reason = reason_in(body.bytes)
  database.change(rules.caller(caller), (state, tx) => {
    upload = error.found(state.uploads.get(id))
    state.withdraw(tx, id, reason)
    views.report(state, id, upload)
  })
}

data WithdrawalBody is Json { reason: Text }

// The router would refuse another content type with 415, but every bad body has to get 400.
fn reason_in(body: [u8]) -> WithdrawalReason {
  sent = json.decode_strict<WithdrawalBody>(body) catch _ {
    fail error.bad_request("the body must be JSON whose one key is reason, which is text")
  }

  WithdrawalReason.of(unicode.trim(sent.reason))
    else fail error.bad_request("reason must be 1 to 200 bytes, on one line")
}

type PageSize = Int where 1 <= it <= 200
data Wanted is http.Query { from: Text = "", limit: PageSize = 50, all: Bool = false }

fn list(_: SignedIn<Text>, request: Request, wanted: Wanted) -> views.Page {
  database.read(request, state => {
    newest_first = state.uploads.all().reversed()
    page =
      newest_first.page(wanted.from, wanted.limit, (id, upload) => entry(state, id, upload, wanted))
    views.Page { uploads: page.items, next: page.next }
  })
}

// An upload's entry in the list, or none if it's left out.
fn entry(state: State, id: Str, upload: Upload, wanted: Wanted) -> views.Summary? {
  claim (result is none) == (state.withdrawals.row(id) is not none and not wanted.all)

  if not wanted.all and state.withdrawals.has(id) { return none }
  views.summary(state, id, upload)
}

fn show(_: SignedIn<Text>, request: Request, id: Str) -> views.Report {
  database.read(request, state => views.report(state, id, error.found(state.uploads.get(id))))
}

fn download(_: SignedIn<Text>, edit out: http.Stream, request: Request, id: Str) {
  upload = database.read(request, state => error.found(state.uploads.get(id)))
  attachments.send(
    request,
    database.upload_folder(),
    upload.file,
    "text/csv",
    upload.file_name,
    edit out,
  )
}
