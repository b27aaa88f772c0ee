import ./counter_file

const eight = "2027-03-01T08:00:00.000Z"

// Reads fields such as "nuclide=H-3", for a file with the wipes W1 and W.2 and the background B1.
fn read(lines: [Text]) -> List<Collection> {
  file = counter_file.parse("""
    id,kind,counts,seconds,counted_at,background
    B1,background,1,60,{eight},
    W1,wipe,1,60,{eight},B1
    W.2,wipe,1,60,{eight},B1
    """)
  fields = lines.map(line => {
    (name, value) = line.cut('=')
    (Text(name), Text(value else panic("a field has a value")))
  })

  read_all(fields, file.wipes)
}

fn describe(lines: [Text]) -> List<Text> {
  read(lines).map(each => "{each.surface}, {each.nuclide.symbol}, {each.collected_at}")
}

fn why_refused(lines: [Text]) -> Text {
  _ = read(lines) catch e { return e.message }
  "it wasn't refused"
}

test "a wipe's own fields take the place of those for every wipe" {
  expect describe([
    "nuclide.W.2=f-18",
    "nuclide=H-3",
    "collected_at={eight}",
    "collected_at.W.2=2027-03-01T08:30:00+01:00",
    "surface.W1= Hot lab sink ",
  ]) == ["Hot lab sink, H-3, {eight}", "W.2, F-18, 2027-03-01T07:30:00.000Z"]
}

test "a blank field counts as one that wasn't sent" {
  expect describe(["nuclide=H-3", "nuclide.W1=", "surface.W1= ", "collected_at={eight}"])
    == ["W1, H-3, {eight}", "W.2, H-3, {eight}"]
}

test "any field that's only spaces, of any kind, is read as if it weren't sent" {
  name = each("surface.W1", "nuclide.W1", "collected_at.W1")
  blank =
    each("", "\t", "\u{a0}", "\u{2003}", "\u{200b}", "\u{3000}", "\u{feff}").repeat(each(1, 2))
  expect describe(["nuclide=H-3", "collected_at={eight}", "{name}= {blank}"])
    == describe(["nuclide=H-3", "collected_at={eight}"])
}

test "each wipe needs a nuclide and a time" {
  expect why_refused(["collected_at={eight}"]) == "nuclide is needed for the wipe W1"
  expect why_refused(["nuclide=H-3", "collected_at.W1={eight}"])
    == "collected_at is needed for the wipe W.2"
}

test "a field that's wrong is refused by its name" {
  (field, message) = each(
    ("nuclide=H-3", "nuclide was sent twice"),
    ("nuclide.W1=Xx-1", "nuclide.W1 isn't a nuclide"),
    ("nuclide.W3=H-3", "nuclide.W3 names no wipe"),
    ("nuclide.B1=H-3", "nuclide.B1 names no wipe"),
    ("colected_at.W1={eight}", "colected_at.W1 isn't a field"),
    ("surface=Sink", "surface isn't a field"),
    ("surface.W1=Sink\nFloor", "surface.W1 must be"),
    ("surface.W1={"x".repeat(201)}", "surface.W1 must be"),
    ("collected_at.W1=2027-03-01T08:00:00", "collected_at.W1 must be a time"),
    ("collected_at.W1=-30000-03-01T08:00:00Z", "collected_at.W1 must be a time"),
  )
  expect why_refused(["nuclide=H-3", "collected_at={eight}", field]).starts_with(message)
}

test "a surface can't break a line of the officer's mail, or hide text in it" {
  char = each("\r", "\t", "\u{0}", "\u{1b}", "\u{7f}", "\u{85}", "\u{2028}", "\u{2029}", "\u{202e}")
  expect why_refused(["nuclide=H-3", "collected_at={eight}", "surface.W1=Sink{char}Floor"])
    .starts_with("surface.W1 must be")
}
