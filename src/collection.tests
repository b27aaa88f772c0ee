import ./counter_file

const eight = "2027-03-01T08:00:00.000Z"

// Reads fields such as "nuclide=H-3", for a file with the wipes W1 and W.2 and the background B1.
fn read(lines: [Text]) -> List<Collection> {
  file = counter_file.parse("""
    id,kind,counts,seconds,counted_at,background
    B1,background,1,60,{eight},
    W1,wipe,1,60,{eight},B1
    W.2,wipe,1,60,{eight},B1
    """)
  fields = lines.map(line => {
    (name, value) = line.cut('=')
    (Text(name), Text(value else panic("a field has a value")))
  })

  read_all(fields, file.wipes)
}

fn describe(lines: [Text]) -> List<Text> {
  read(lines).map(each => "{each.surface}, {each.nuclide.symbol}, {each.collected_at}")
}

fn why_refused(lines: [Text]) -> Text {
  _ = read(lines) catch e { return e.message }
  "it wasn't refused"
}

test "a wipe's own fields take the place of those for every wipe" {
  expect describe([
    "nuclide.W.2=f-18",
    "nuclide=H-3",
    "collected_at={eight}",
    "collected_at.W.2=2027-03-01T08:30:00+01:00",
    "surface.W1= Hot lab sink ",
  ]) == ["Hot lab sink, H-3, {eight}", "W.2, F-18, 2027-03-01T07:30:00.000Z"]
}

test "a blank field counts as one that wasn't sent" {
  expect describe(["nuclide=H-3", "nuclide.W1=", "surface.W1= ", "collected_at={eight}"])
    == ["W1, H-3, {eight}", "W.2, H-3, {eight}"]
}

test "any field that's only spaces, of any kind, is read as if it weren't sent" {
  name = each("surface.W1", "nuclide.W1", "collected_at.W1")
  blank =
    each("", "\t", "\u{a0}", "\u{2003}", "\u{200b}", "\u{3000}", "\u{feff}").repeat(each(1, 2))
  expect describe(["nuclide=H-3", "collected_at={eight}", "{name}= {blank}"])
    == describe(["nuclide=H-3", "collected_at={eight}"])
}

test "a field that's sent twice is refused, even if it's blank" {
  (first, second) = each(("", "Sink"), ("Sink", ""), ("", ""))
  expect why_refused(["surface.W1={first}", "surface.W1={second}"]) == "surface.W1 was sent twice"
}

test "each wipe needs a nuclide and a time" {
  expect why_refused(["collected_at={eight}"]) == "nuclide is needed for the wipe W1"
  expect why_refused(["nuclide=H-3", "collected_at.W1={eight}"])
    == "collected_at is needed for the wipe W.2"
}

test "a field that's wrong is refused by its name" {
  (field, message) = each(
    ("nuclide=H-3", "nuclide was sent twice"),
    ("nuclide.W1=Xx-1", "nuclide.W1 isn't a nuclide"),
    ("nuclide.W3=H-3", "nuclide.W3 names no wipe"),
    ("nuclide.B1=H-3", "nuclide.B1 names no wipe"),
    ("colected_at.W1={eight}", "colected_at.W1 isn't a field"),
    ("surface=Sink", "surface isn't a field"),
    ("surface.W1=Sink\nFloor", "surface.W1 must be"),
    ("surface.W1={"x".repeat(201)}", "surface.W1 must be"),
    ("collected_at.W1=2027-03-01T08:00:00", "collected_at.W1 must be a time"),
    ("collected_at.W1=-30000-03-01T08:00:00Z", "collected_at.W1 must be a time"),
  )
  expect why_refused(["nuclide=H-3", "collected_at={eight}", field]).starts_with(message)
}

test "a collection time is read just as the file's times are, and any in RFC 3339 is taken" {
  date = each("2027-01-05", "2016-12-31", "2027-02-29", "0000-01-01", "-000001-01-05")
  clock = each("08", "08:00", "08:00:00", "23:59:60", "08:00:00.1234567891", "24:00:00")
  offset = each("", "Z", "z", "+01", "-0130", "+01:00", " +01:00", " UTC", "Z[Europe/Paris]")
  written = date + each("T", "t", " ") + clock + offset

  file = "id,kind,counts,seconds,counted_at,background\nW1,wipe,1,60,{written},"
  in_file: Moment? = some(counter_file.parse(file).wipes[0].counted_at) catch _ { none }
  if time.parse(written) is some(standard) { expect in_file == standard }
  for name in ["collected_at", "collected_at.W1"] {
    fields: List<Text> = ["nuclide=H-3", "collected_at.W.2={eight}", "{name}={written}"]
    if in_file is some(moment) {
      expect read(fields)[0].collected_at == moment
    } else {
      expect why_refused(fields).starts_with("{name} must be a time")
    }
  }
}

test "a collection time is the whole field, and not its first cell or line" {
  written = each("{eight},", "{eight}\n{eight}", "\"{eight}\"", ",", "\"")
  expect why_refused(["nuclide=H-3", "collected_at={written}"])
    .starts_with("collected_at must be a time")
}

test "a surface can't break a line of the officer's mail, or hide text in it" {
  char = each("\r", "\t", "\u{0}", "\u{1b}", "\u{7f}", "\u{85}", "\u{2028}", "\u{2029}", "\u{202e}")
  expect why_refused(["nuclide=H-3", "collected_at={eight}", "surface.W1=Sink{char}Floor"])
    .starts_with("surface.W1 must be")
}

// Reads these fields beside a shared nuclide of Tc-99m and a time.
fn with_technetium(lines: [Text]) -> List<Text> {
  lines + ["nuclide=Tc-99m", "collected_at={eight}"]
}

// Each wipe's efficiency, area and action level.
fn measures(lines: [Text]) -> List<Text> {
  read(lines).map(collected => {
    measure = collected.measure else return "unmeasured"
    amounts: List<Amount> = [measure.efficiency, measure.area, measure.action_level]
    amounts.map(amount => Text(amount.text().without_trailing_zeros())).join(" ")
  })
}

test "a wipe's own efficiency, area or action level takes the place of the shared one" {
  shared = with_technetium(["efficiency=0.25", "action_level=2000"])
  expect measures(shared) == ["0.25 100 2000", "0.25 100 2000"]
  expect measures(shared + ["area_cm2=300", "area_cm2.W1=50", "efficiency.W.2=0.1"])
    == ["0.25 50 2000", "0.1 300 2000"]
  expect measures(shared + ["action_level.W1=200", "efficiency.W1= "])
    == ["0.25 100 200", "0.25 100 2000"]
}

test "a form is measured if any efficiency, area or action level is filled in" {
  expect measures(with_technetium(["efficiency=", "area_cm2= ", "action_level.W1=\u{a0}"]))
    == ["unmeasured", "unmeasured"]
  (field, missing) = each(
    ("area_cm2=100", "efficiency is needed for the wipe W1,"),
    ("area_cm2.W.2=100", "efficiency is needed for the wipe W1,"),
    ("action_level=5", "efficiency is needed for the wipe W1,"),
    ("action_level.W.2=5", "efficiency is needed for the wipe W1,"),
    ("efficiency=1", "action_level is needed for the wipe W1,"),
    ("efficiency.W1=1", "action_level is needed for the wipe W1,"),
  )
  expect why_refused(with_technetium([field])).starts_with(missing)
}

test "the shared efficiency and action level serve only the shared nuclide, and the area any" {
  shared = with_technetium(["efficiency=0.25", "action_level=2000", "area_cm2=300"])
  expect measures(shared + ["nuclide.W1=tc-99M"])[0] == "0.25 300 2000"

  other = shared + ["nuclide.W.2=I-131"]
  expect why_refused(other)
    == "efficiency is needed for the wipe W.2, and has to be for its nuclide, I-131"
  expect why_refused(other + ["efficiency.W.2=0.2"]).starts_with("action_level is needed")
  expect measures(other + ["efficiency.W.2=0.2", "action_level.W.2=200"])[1] == "0.2 300 200"
}

test "a shared efficiency and action level serve no wipe without a listed shared nuclide" {
  own: List<Text> = ["nuclide.W1=H-3", "nuclide.W.2=H-3", "collected_at={eight}"]
  expect why_refused(own + ["nuclide={each("", "Xx-1")}", "efficiency=1", "action_level=5"])
    .starts_with("efficiency is needed for the wipe W1,")
}

test "an amount may be at either end of its range, and needn't have digits on both sides" {
  (efficiency, area, level, read_as) = each(
    ("0.0001", "1", "0.000001", "0.0001 1 0.000001"),
    ("1.000000", "10000", "100000000", "1 10000 100000000"),
    (".25", "100.", " 0020 ", "0.25 100 20"),
  )
  fields = with_technetium(["efficiency={efficiency}", "area_cm2={area}", "action_level={level}"])
  expect measures(fields)[0] == read_as
}

test "an amount that's out of range or isn't plain is refused by its name, even if it's unused" {
  (name, value) = if each(true, false) {
    each(
      ("efficiency", "0.000099"),
      ("efficiency", "1.000001"),
      ("area_cm2", "0.999999"),
      ("area_cm2", "10000.000001"),
      ("action_level", "0"),
      ("action_level", "100000000.000001"),
    )
  } else {
    (
      each("efficiency", "area_cm2", "action_level"),
      each(
        "+1",
        "-1",
        "1e0",
        "1.0000000",
        "1,0",
        "1 0",
        "1.0.0",
        ".",
        "NaN",
        "１",
        "99999999999999999999",
      ),
    )
  }

  var own = with_technetium([])
  for id in ["W1", "W.2"] {
    own.extend(["efficiency.{id}=1", "area_cm2.{id}=1", "action_level.{id}=1"])
  }

  expect why_refused(own + ["{name}={value}"]).starts_with("{name} must be a plain decimal")
  expect why_refused(with_technetium(["{name}.W1={value}"]))
    .starts_with("{name}.W1 must be a plain")
}

test "an amount is refused if it's sent twice, or for a row that isn't a wipe" {
  name = each("efficiency", "area_cm2", "action_level")
  expect why_refused(with_technetium(["{name}=1", "{name}=1"])) == "{name} was sent twice"
  expect why_refused(with_technetium(["{name}.B1=1"])) == "{name}.B1 names no wipe in the file"
}
