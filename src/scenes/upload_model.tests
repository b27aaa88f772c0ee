// Compares generated uploads with a plain model of their reports and mail. The model is written
// from README.md, and shares no code or numbers with the server, so that one slip can't change
// both.
import server/scenarios { Reply, checkpoint, last_as_reply, power_loss, start, stored_rows, wait }
import ./helpers {
  ann, expect_bad_field, finding_totals, mail_status, record_in, statuses, surfaces_mailed, upload,
  with_server,
}

with scenarios

table Isotope | symbol: Str | half_life: F64 {
  fluorine    | "F-18"      | 6_586.2
  technetium  | "Tc-99m"    | 21_625.2
  tritium     | "H-3"       | 388_789_632.0
}

table Reading | counts: Int | seconds: Int {
  silent      | 0           | 60
  usual       | 100         | 60
  long        | 1_000       | 600
  untimed     | 100         | 0
  dirty       | 200         | 60  // Some wipes are over three thresholds below this, and some aren't.
}

// A wipe that's counted at 08:00, unless it says otherwise. Its own fields are sent only if it has
// them.
data Swab {
  excess: Excess,
  minutes: Minutes,
  background: Reading?,
  isotope: Isotope?,
  hour_collected: Hour?,
  hour_counted: HourOfTwoDays?,
  has_surface: Bool,
}

type Excess = Int where -5 <= it <= 40  // counts over 100 a minute
type Minutes = Int where 0 <= it <= 3
type Hour = Int where 0 <= it <= 9
type HourOfTwoDays = Int where 8 <= it <= 34  // The desk's clock is just past 9.
type Swabs = List<Swab> where 1 <= it.size <= 6

fn Swab.counts(self) -> Int { max(100 * @minutes + @excess, 0) }
fn Swab.hour(self) -> Int { @hour_collected else 2 }
fn Swab.counted(self) -> Int { @hour_counted else 8 }

fn Swab.refusal(self) -> Text? {
  if @counted() > 9 + 24 { return "counted_in_future" }
  if @counted() < @hour() { "counted_before_collected" } else { none }
}

fn Swab.surface(self, n: Int) -> Text {
  if @has_surface { "Bench {n}" } else { "W{n}" }
}

fn Swab.factor(self) -> F64 {
  half_life = (@isotope else :technetium).half_life
  x = 60.0 * F64(@minutes) * 2.0.ln() / half_life
  2.0.pow(3_600.0 * F64(@counted() - @hour()) / half_life) * x / -(-x).expm1()
}

// The status, and the corrected net count and threshold.
fn Swab.verdict(self) -> (Text, F64, F64) {
  background = @background else return ("unpaired", 0.0, 0.0)
  if @minutes == 0 or background.seconds == 0 { return ("unpaired", 0.0, 0.0) }
  seconds = 60.0 * F64(@minutes)
  share = F64(background.counts) * seconds / F64(background.seconds)
  net = F64(@counts()) - share
  corrected = max(net, net * @factor())
  threshold = 1.645 * (share + share * seconds / F64(background.seconds)).sqrt()
  if -net > 3.0 * threshold { return ("unpaired", 0.0, 0.0) }
  (if corrected > threshold { "flagged" } else { "cleared" }, corrected, threshold)
}

fn counter_file_of(swabs: [Swab]) -> Text {
  var file = "id,kind,counts,seconds,counted_at,background\n"
  for n, swab in swabs {
    named = swab.background?.name else ""
    at = "2027-03-0{1 + swab.counted() / 24}T{(swab.counted() % 24).zero_pad(2)}:00:00Z"
    file.add("W{n},wipe,{swab.counts()},{60 * swab.minutes},{at},{named}\n")
  }

  for row in Reading.all {
    file.add("{row.name},background,{row.counts},{row.seconds},2027-03-01T07:00:00Z,\n")
  }

  file
}

fn fields_of(swabs: [Swab]) -> List<Text> {
  var fields: List<Text> = ["nuclide=Tc-99m", "collected_at=2027-03-01T02:00:00Z"]
  for n, swab in reverse swabs {
    if swab.isotope is some(isotope) { fields.push("nuclide.W{n}={isotope.symbol}") }
    if swab.has_surface { fields.push("surface.W{n}={swab.surface(n)}") }
    if swab.hour_collected is some(hour) {
      fields.push("collected_at.W{n}=2027-03-01T0{hour}:00:00Z")
    }
  }

  fields
}

fn expect_results(report: Reply, swabs: [Swab]) {
  expect statuses(report) == swabs.map(swab => swab.verdict().0)
  for n, swab in swabs {
    (status, corrected, threshold) = swab.verdict()
    expect report.text_at("wipes.{n}.id") == "W{n}"
    expect report.text_at("wipes.{n}.surface") == swab.surface(n)
    expect report.text_at("wipes.{n}.nuclide") == (swab.isotope else :technetium).symbol
    expect report.text_at("wipes.{n}.collected_at") == "2027-03-01T0{swab.hour()}:00:00.000Z"
    expect report.int_at("wipes.{n}.counts") == swab.counts()
    if status == "unpaired" { continue }
    for (name, expected) in [("corrected_net_counts", corrected), ("threshold", threshold)] {
      found = report.json_at("wipes.{n}.{name}").to_float() else panic("a figure is a number")
      expect (found - expected).abs() <= 1e-9 * expected.abs()
    }
  }
}

fn expect_mail(report: Reply, swabs: [Swab], since: scenarios.Checkpoint) {
  var flagged = List<Text>(), unpaired = List<Text>()
  for n, swab in swabs {
    line = "- {swab.surface(n)} (wipe W{n}"
    if swab.verdict().0 == "flagged" { flagged.push(line) }
    if swab.verdict().0 == "unpaired" { unpaired.push(line) }
  }

  needs_mail = flagged.size + unpaired.size > 0
  expect mail_status(report) == if needs_mail { "sent" } else { "not_needed" }
  expect since.outgoing_calls("MAIL").size == Int(needs_mail)
  if not needs_mail { return }

  sent = last_as_reply(since.outgoing_calls("MAIL"))
  expect surfaces_mailed(since) == flagged + unpaired
  expect sent.body.count("contaminated") == min(flagged.size, 1)
  expect sent.body.count("These wipes are unpaired") == min(unpaired.size, 1)
  var subject =
    "Wipe tests: {flagged.size} surface{if flagged.size == 1 { "" } else { "s" }} flagged"
  if unpaired.size > 0 { subject.add(", {unpaired.size} unpaired") }
  expect sent.header("subject") == subject
}

test "a plain upload's report, record and mail agree with the model" (swabs: Swabs) {
  set_time_limit(5m)
  with_server(() => {
    since = checkpoint()
    (file, fields) = (counter_file_of(swabs), fields_of(swabs))
    reply = upload(file, fields)
    if swabs.find_where(swab => swab.refusal() is not none) is some(n) {
      expect reply.text_at("error") == swabs[n].refusal()
      expect reply.text_at("message").starts_with("the wipe W{n} ")
      expect stored_rows("uploads").is_empty()
      return
    }

    expect reply.status() == 201
    expect_results(reply, swabs)

    wait(5s)
    expect_mail(reply, swabs, since)

    power_loss()
    start([])
    expect_results(ann.get("/uploads/{reply.text_at("id")}"), swabs)
    expect ann.get("/uploads/{reply.text_at("id")}/file").body == file
    expect upload(file, fields).status() == 200
  })
}

// A wipe of a measured form, with any amounts of its own. The shared ones are an efficiency of
// 0.25, an area of 200 and an action level of 150, and the shared nuclide is Tc-99m.
data Gauged { swab: Swab, percent: Percent?, area: SmallArea?, level: Level? }

type Percent = Int where 10 <= it <= 99
type SmallArea = Int where 50 <= it <= 300
type Level = Int where 1 <= it <= 500
type GaugedSwabs = List<Gauged> where 1 <= it.size <= 8

fn Gauged.missing(self) -> Text? {
  if @swab.isotope is none | some(:technetium) { return none }
  if @percent is none { return "efficiency" }
  if @level is none { "action_level" } else { none }
}

// The finding, or "unpaired", and the activity and the MDA.
fn Gauged.verdict(self) -> (Text, F64, F64) {
  (status, corrected, threshold) = @swab.verdict()
  if status == "unpaired" { return ("unpaired", 0.0, 0.0) }
  counts_per_dpm = F64(@swab.minutes * (@percent else 25) * (@area else 200)) / 10_000.0
  dpm = corrected / counts_per_dpm
  mda = (2.71 + 2.0 * threshold) * @swab.factor() / counts_per_dpm
  level = F64(@level else 150)
  if max(dpm, mda) <= level { return ("within", dpm, mda) }
  is_detected = corrected / @swab.factor() > threshold
  (if dpm > level and is_detected { "over" } else { "inconclusive" }, dpm, mda)
}

fn upload_gauged(wipes: [Gauged]) -> Reply {
  swabs = wipes.map(wipe => wipe.swab)
  var fields = fields_of(swabs)
  fields.extend(["efficiency=0.25", "area_cm2=200", "action_level=150"])
  for n, wipe in wipes {
    if wipe.percent is some(percent) { fields.push("efficiency.W{n}=0.{percent}") }
    if wipe.area is some(area) { fields.push("area_cm2.W{n}={area}") }
    if wipe.level is some(level) { fields.push("action_level.W{n}={level}") }
  }

  upload(counter_file_of(swabs), fields)
}

fn expect_findings(report: Reply, wipes: [Gauged]) {
  expect finding_totals(report)
    == ["over", "within", "inconclusive"].map(
      name => wipes.count(wipe => wipe.verdict().0 == name)
    )[..]
  for n, wipe in wipes {
    (finding, dpm, mda) = wipe.verdict()
    var figures: List<(Text, F64)> = [
      ("efficiency", F64(wipe.percent else 25) / 100.0),
      ("area_cm2", F64(wipe.area else 200)),
      ("action_level", F64(wipe.level else 150)),
    ]

    if finding == "unpaired" {
      expect not report.json_at("wipes.{n}").contains("finding")
    } else {
      expect report.text_at("wipes.{n}.finding") == finding
      figures.extend([
        ("dpm_per_100cm2", dpm),
        ("bq_per_cm2", dpm / 6e3),
        ("mda_dpm_per_100cm2", mda),
      ])
    }

    for (name, expected) in figures {
      found = report.json_at("wipes.{n}.{name}").to_float() else panic("a figure is a number")
      expect (found - expected).abs() <= 1e-9 * expected.abs()
    }
  }
}

fn expect_measured_mail(report: Reply, wipes: [Gauged], since: scenarios.Checkpoint) {
  var listed = List<Text>()
  for (finding, title) in [
    ("over", "These surfaces are over the action level"),
    ("inconclusive", "These surfaces are inconclusive"),
    ("within", "These surfaces are flagged"),
    ("unpaired", "These wipes are unpaired"),
  ] {
    var entries = List<Text>()
    for n, wipe in wipes {
      if finding == "within" and wipe.swab.verdict().0 == "cleared" { continue }
      if wipe.verdict().0 == finding { entries.push("- {wipe.swab.surface(n)} (wipe W{n}") }
    }

    if entries.size > 0 { listed.extend([Text(title)] + entries) }
  }

  expect mail_status(report) == if listed.size > 0 { "sent" } else { "not_needed" }
  expect since.outgoing_calls("MAIL").size == min(listed.size, 1)
  if listed.is_empty() { return }

  sent = last_as_reply(since.outgoing_calls("MAIL"))
  lines = sent.body.lines().filter(line => line.starts_with("- ") or line.starts_with("These "))
  expect lines.map(line => Text(line.cut(',').0)) == listed
  (over, unsure) = (report.int_at("over"), report.int_at("inconclusive"))
  expect sent.body.count("contaminated") == min(over, 1)
  expect sent.header("subject").starts_with(
    "Wipe tests: {over} over the action level, {unsure} inconclusive; {report.int_at("flagged")} surf"
  )
}

test "a measured upload's report, record and mail agree with the model" (drawn: GaugedSwabs) {
  set_time_limit(5m)

  // The test above covers wipes whose times are refused.
  var wipes = drawn.filter(wipe => wipe.swab.refusal() is none)
  if wipes.is_empty() { return }
  with_server(() => {
    for n in 0..wipes.size {
      while wipes[n].missing() is some(name) {
        expect_bad_field(upload_gauged(wipes), "{name} is needed for the wipe W{n},")
        if name == "efficiency" { wipes[n].percent = 40 } else { wipes[n].level = 90 }
      }
    }

    since = checkpoint()
    reply = upload_gauged(wipes)
    expect reply.status() == 201
    expect_results(reply, wipes.map(wipe => wipe.swab))
    expect_findings(reply, wipes)

    wait(5s)
    expect_measured_mail(reply, wipes, since)

    power_loss()
    start([])
    again = upload_gauged(wipes)
    expect again.status() == 200 and record_in(again) == record_in(reply)
  })
}
