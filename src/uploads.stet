// The routes for uploads. Everyone who has a token works for one site, and shares its records.
import json { Json }
import streams
import server/attachments
import server/http { Created, Reply, Request, Response, SignedIn }
import server/rules
import server/verbs { Verbs }
import ./state { Upload, database }
import ./upload_form

pub fn add_routes(edit router: http.Router<Text>) {
  router.with(http.Options { max_body: upload_form.max_form_bytes }, group => {
    group.write("POST /uploads", add)
  })
}

data Saved is Json { id: Text, sha256: Text }

fn add(caller: SignedIn<Text>, request: Request, body: http.Body) -> Response {
  form = upload_form.read(request.header("content-type"), body.bytes)
  var at: Size = 0
  attachments.create(
    rules.caller(caller),
    caller.id,
    database.upload_folder(),
    upload_form.max_file_bytes,
    () => streams.next_from(form.file, edit at),
    database,
    (state, tx, file) => {
      id = tx.new_id()
      state.uploads.insert(id, Upload {
        uploaded_by: tx.user_id,
        uploaded_at: tx.now,
        file_name: form.file_name,
        file,
      })

      Created(Saved { id, sha256: file.sha256 }).respond()
    },
  )
}
