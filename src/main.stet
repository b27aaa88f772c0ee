// The wipe test upload desk. A technician uploads a counter's output file, each wipe in it is
// flagged, cleared or unpaired, and the safety officer is mailed those that aren't cleared.
// If the form gives action levels, each wipe is also judged against its own, and one that's
// inconclusive is mailed too.
// NOTES.md lists the rules that must always hold.

import settings
import system
import server/attachments
import server/auth
import server/config
import server/http { SignedIn }
import server/saved_state
import server/verbs { Verbs }
import ./mailing { Mailer }
import ./state { database }
import ./uploads
import ./views

fn add_routes(edit router: http.Router<Text>, mailer: Mailer) {
  from mailer

  uploads.add_routes(edit router)
  router.read("GET /nuclides", (_: SignedIn<Text>) => views.known_nuclides())
  router.health("/healthz", () => true)
  router.background(() => mailer.run())
}

fn main() { serve(quota: attachments.Options {}) }

// Tests pass a smaller quota.
pub fn serve(quota: attachments.Options) {
  system.private_file_modes()  // so that this machine's other users can't read what it saves
  host = settings.host("HOST") else "127.0.0.1"
  port = settings.port("PORT") else 8080
  tokens = config.tokens_from_env("TOKENS")
  mailer = Mailer.from_settings()
  http_config = http.Config { max_body: 65_536 }

  // Check the settings first, since opening the data may upgrade it, and that can't be undone.
  http_config.validate(host)
  with saved_state.Store = database.open(saved_state.Options { files: quota }) {
    http.serve(
      host,
      port,
      http_config,
      request => auth.by_token(request.bearer(), tokens),
      http.coded_errors,
      router => add_routes(edit router, mailer),
      store: database.upkeep(),
    )
  }
}
