// Mails the safety officer the flagged, unpaired and inconclusive surfaces of each upload that has
// any.
import error
import settings
import smtp
import server/jobs { Queue }
import server/mail
import server/saved_state { Tx }
import ./decision { Figures, WhyUnpaired }
import ./state { MailQueue, State, Upload, database }
import ./survey { WipeResult }

pub type Mailer { relay: mail.Relay, sender: smtp.Address, officer: smtp.Address }

pub fn Mailer.from_settings() -> Mailer {
  relay = mail.relay("SMTP")
  Mailer {
    relay: if settings.has("SMTP_LOGIN") { relay.with_login_from_env("SMTP_LOGIN") } else { relay },
    sender: address_in("MAIL_FROM"),
    officer: address_in("OFFICER_EMAIL"),
  }
}

fn address_in(name: Literal) -> smtp.Address {
  settings.parsed(name, smtp.Address.parse, "an email address")
    else fail settings.invalid(name, "it isn't set")
}

// A relay may take two minutes over each reply. The rest is for the network.
const reply_time = 2m + 10s

// `command_timeout` covers all the replies to what's sent at once, which may be the sender, the
// recipient and DATA. `connect_timeout` covers the TLS handshake too, up to the library's 25 s.
const relay_limits = mail.Options { connect_timeout: reply_time, command_timeout: reply_time * 3 }

// A mail takes up to eleven replies, and three of them may be for the login.
const try_timeout = reply_time * 11 + 1m

// Sends the queued mails until the server stops. None is ever given up, since the surfaces stay
// contaminated however long the relay is down. That holds even if its upload is withdrawn in the
// meantime, or any token's holder could keep a surface from the officer (rule 6 in NOTES.md).
pub fn Mailer.run(self) {
  options = jobs.Options { give_up: :not_ever, try_timeout }
  MailQueue {}.run(database, :one_peer, job => @send(job), mark_sent, options)
}

// Shows that the relay has accepted an upload's mail.
pub type Receipt { pub readonly upload_id: Text }

fn Mailer.send(self, job: jobs.Job<Text>) -> Receipt {
  claim if succeeds {
    mail.try_send_smtp returned :done(_) and result.upload_id == job.value
  }

  // The mail goes to the officer alone, and lists what's on record for the job's upload.
  claim before mail.try_send_smtp(_, _, sent, _, _) {
    sent.to.size == 1
      and sent.to[0].address == @officer
      and any saved_state.Database<State>.state(_) returned saved {
        saved.uploads.row(job.value) is some(on_record) and lists_owed(sent.text, on_record.wipes)
      }
  }

  upload = database.state().uploads.get(job.value) else panic("an upload is never removed")
  message = smtp.Mail {
    sender: smtp.Mailbox { name: "Wipe Test Upload Desk", address: @sender },
    to: [smtp.Mailbox { name: "", address: @officer }],
    subject: subject(upload),
    text: text(job.value, upload),
  }

  verdict = mail.try_send_smtp(@relay, job.idempotency_key, message, relay_limits)

  // Try again even if the relay calls its refusal final, so that the mail goes out once a wrong
  // address has been corrected. The failure's text is saved with the job, so it still says "alert".
  if verdict is :give_up(refusal, _) { fail error.other("the relay refused an alert: {refusal}") }
  jobs.require_sent(verdict)
  Receipt { upload_id: job.value }
}

fn mark_sent(edit state: State, edit tx: Tx, _upload_id: Text, receipt: Receipt) {
  state.mark_mailed(tx, receipt)
}

fn subject(upload: Upload) -> Text {
  var line = "Wipe tests: "
  if upload.is_measured() {
    over = upload.wipes.count(wipe => wipe.has_finding(:over))
    unsure = upload.wipes.count(wipe => wipe.has_finding(:inconclusive))
    line.add("{over.with_commas()} over the action level, {unsure.with_commas()} inconclusive; ")
  }

  flagged = upload.wipes.count(wipe => wipe.is_flagged())
  unpaired = upload.wipes.count(wipe => wipe.is_unpaired())
  line.add("{flagged.with_noun("surface", "surfaces")} flagged")
  if unpaired > 0 { line.add(", {unpaired.with_commas()} unpaired") }
  line
}

// The parts of a mail, in order. `flagged` is for an upload that isn't measured.
table Section  | title: Str {
  flagged      | "These surfaces are flagged as contaminated."
  over         | "These surfaces are over the action level, and so are contaminated."
  inconclusive | "These surfaces are inconclusive, so they may or may not meet the action level."
  within       | "These surfaces are flagged, but within the action level."
  unpaired     | "These wipes are unpaired, so their surfaces are neither flagged nor cleared."
}

// Where a wipe is listed, or none if the officer needn't hear of it.
fn section_of(wipe: WipeResult) -> Section? {
  claim if is_owed(wipe) { result is not none }

  // A measured surface is called contaminated just when it's over its action level.
  claim if wipe.is_sound() and wipe.measure is not none {
    (result is some(:flagged | :over)) == (wipe.activity?.finding == :over)
  }

  match (wipe.outcome, wipe.activity?.finding) {
    (:unpaired(_), _) => :unpaired
    (_, some(:over)) => :over
    (_, some(:inconclusive)) => :inconclusive
    (:flagged(_), some(:within)) => :within
    (:flagged(_), none) => :flagged
    (:cleared(_), some(:within) | none) => none
  }
}

spec fn is_owed(wipe: WipeResult) -> Bool {
  wipe.outcome is not :cleared(_) or wipe.activity?.finding == :inconclusive
}

spec fn lists_owed(body: [u8], wipes: [WipeResult]) -> Bool {
  every wipe in wipes {
    if is_owed(wipe) { body.contains(heading(wipe)) }
  }
}

spec fn heading(wipe: WipeResult) -> List<u8> { "- " + wipe.surface + " (wipe " + wipe.id + ", " }

fn text(upload_id: Str, upload: Upload) -> Text {
  claim lists_owed(result, upload.wipes)

  var body = ""
  for section in Section.all {
    entries = entries_in(section, upload.wipes)
    if not entries.is_empty() { body.add("{section.title}\n\n{entries}") }
  }

  body.add("Uploaded by {upload.uploaded_by} at {upload.uploaded_at}.\n")
  body.add("All of the results are at /uploads/{upload_id}\n")
  body
}

fn entries_in(section: Section, wipes: [WipeResult]) -> Text {
  claim every wipe in wipes {
    if section_of(wipe) == section { result.contains(heading(wipe)) }
  }

  var entries = ""
  for wipe in wipes {
    if section_of(wipe) == section { entries.add(describe(wipe)) }
  }

  entries
}

fn describe(wipe: WipeResult) -> Text {
  claim result.starts_with(heading(wipe))

  match wipe.outcome {
    :unpaired(why) => describe_unpaired(wipe, why)
    :flagged(figures) | :cleared(figures) => describe_paired(wipe, figures)
  }
}

fn describe_paired(paired: WipeResult, figures: Figures) -> Text {
  claim result.starts_with(heading(paired))

  "- {paired.surface} (wipe {paired.id}, {paired.nuclide}, collected {paired.wipe.collected_at})\n"
    + "  {results_of(paired, figures)}\n\n"
}

fn results_of(paired: WipeResult, figures: Figures) -> Text {
  if paired.measure is some(measure) and paired.activity is some(activity) {
    status = if paired.is_flagged() { "flagged" } else { "cleared" }
    return "{status}; activity {figure_text(activity.dpm)}, MDA {figure_text(activity.mda)}, "
      + "action level {figure_text(F64(measure.action_level))}, all in dpm per 100 cm²"
  }

  "{figure_text(figures.corrected_net)} corrected net counts, "
    + "over a threshold of {figure_text(figures.threshold)}"
}

fn describe_unpaired(unpaired: WipeResult, why: WhyUnpaired) -> Text {
  claim result.starts_with(heading(unpaired))

  count = unpaired.wipe.count
  "- {unpaired.surface} (wipe {unpaired.id}, {why.name})\n"
    + "  {count.counts} counts in {count.seconds.text().without_trailing_zeros()} s\n\n"
}

// Two decimals, or like 3.69e55 from a billion up, since a late wipe's may have hundreds of digits.
fn figure_text(figure: F64) -> Text {
  sign = if figure <= -0.005 { "-" } else { "" }
  if figure.abs() < 1e9 { return sign + figure.abs().to_fixed(2) }

  digits = figure.abs().floor().without_exponent()
  first_four = digits.first_bytes(4).to_int() else panic("a figure is finite")
  rounded = (first_four + 5) / 10
  if rounded == 1_000 { return "{sign}1.00e{digits.size}" }
  "{sign}{rounded / 100}.{(rounded % 100).zero_pad(2)}e{digits.size - 1}"
}
