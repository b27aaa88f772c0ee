// These go through `parse`, so they test counter_rows.stet too.
import csv
import random
import ./refusal { Refusal }

const header = "id,kind,counts,seconds,counted_at,background\n"
const at = "2027-03-01T08:00:00Z"

fn why_refused(text: [u8]) -> Text {
  _ = parse(text) catch e { return e.message }
  "it wasn't refused"
}

test "each wipe is paired with the background that it names, wherever that is in the file" {
  file = parse(
    header + """
      B1,background,100,60,{at},
      W1,wipe,130,59.5,{at},B2
      W2,wipe,140,60,{at},B1
      B2,background,900,600,{at},
      """
  )
  expect file.wipes.map(wipe => "{wipe.id}") == ["W1", "W2"]
  expect file.wipes[0].count == Count { counts: 130, seconds: 59.5 }
  expect file.background_of(file.wipes[0]) == some(Count { counts: 900, seconds: 600 })
  expect file.background_of(file.wipes[1]) == some(Count { counts: 100, seconds: 60 })
}

test "a wipe has no background if it names none, a missing one, itself or another wipe" {
  named = each("", "B9", "b1", "W1", "W2")
  file = parse(header + "B1,background,1,60,{at},\nW1,wipe,1,60,{at},{named}\nW2,wipe,1,60,{at},B1")
  expect file.background_of(file.wipes[0]) is none
}

test "a spreadsheet's export is read, with its columns in any order and its extra ones ignored" {
  text = "\u{feff}Kind, ID ,CPM,Background,Counts,Seconds,Counted_at\r\n"
    + "wipe, W1 ,5.0, ,5,60,2027-03-01T09:00:00+01:00\r\n,,,,,,\r\n\r\n"
  expect parse(text).wipes == parse(header + "W1,wipe,5,60,{at},").wipes
}

test "a blank row is skipped, however many cells it has" {
  blank = each(" ", ",,", ",,,,,,,,")
  expect parse(header + "{blank}\nW1,wipe,5,60,{at},").wipes.size == 1
}

test "any cell that's only spaces, of any kind, is read as an empty one" {
  blank = each(" ", "\u{a0}", "\u{2003}", " \u{200b}", "\u{3000}\u{3000}", "\u{feff}")
  var cells: List<Text> = ["W1", "wipe", "5", "60", at, "B1"]
  column = each(0..6)
  cells[column] = ""
  with_empty = header + cells.join(",")
  cells[column] = blank
  with_blank = header + cells.join(",")
  expect why_refused(with_blank) == why_refused(with_empty)
  file = parse(with_empty) catch _ { return }
  expect parse(with_blank) == file
}

test "a counter's two windows may have the same headings, if they aren't ones that are read" {
  text = "CPM,%Error,cpm,%Error,{header}5.0,1.2,7.0,1.1,W1,wipe,5,60,{at},"
  expect parse(text).wipes == parse(header + "W1,wipe,5,60,{at},").wipes
}

test "a row that can't be read refuses the file, and the message says where" {
  (row, column) = each(
    (",wipe,1,60,{at},", "id"),
    ("\"W\n2\",wipe,1,60,{at},", "line break"),
    ("W\t2,wipe,1,60,{at},", "id"),
    ("W2,swipe,1,60,{at},", "kind"),
    ("W2,wipe,-1,60,{at},", "counts"),
    ("W2,wipe,1.5,60,{at},", "counts"),
    ("W2,wipe,4294967296,60,{at},", "counts"),
    ("W2,wipe,1,-60,{at},", "seconds"),
    ("W2,wipe,1,0.0001,{at},", "seconds"),
    ("W2,wipe,1,,{at},", "seconds"),
    ("W2,wipe,1,60,2027-03-01T08:00:00,", "counted_at"),
    ("W2,wipe,1,60,+12027-03-01T08:00:00Z,", "counted_at"),
    ("W2,wipe,1,60", "cells"),
    ("W2,wipe,1,60,{at},,", "cells"),
  )
  message = why_refused(header + "W1,wipe,1,60,{at},\n" + row)
  expect message.contains("line 3") and message.contains(column)
}

test "an id can't be used twice" {
  kind = each("wipe", "background")
  expect why_refused(header + "A,wipe,1,60,{at},\nA,{kind},1,60,{at},") == "two rows have the id A"
}

expect why_refused("") == "the file has no wipes"
expect why_refused(header + "B1,background,1,60,{at},") == "the file has no wipes"
expect why_refused([0xff]) == "the file isn't UTF-8 text"
expect why_refused("id,kind,counts,seconds,counted_at\nW1,wipe,1,60,{at}").contains("background")

test "a file may have 2,000 rows" {
  full = header + List.filled_by(2_000, i => "W{i},wipe,1,60,{at},\n").join("")
  expect parse(full).wipes.size == 2_000
  expect why_refused(full + "B,background,1,60,{at},") == "the file has more than 2000 rows"
}

test "a file may have 1,000 columns" {
  with_extra = each(994, 995)
  file = "{",".repeat(with_extra)}{header}{",".repeat(with_extra)}W1,wipe,1,60,{at},"
  if with_extra == 994 {
    expect parse(file).wipes.size == 1
  } else {
    expect parse(file) fails Refusal { reason: :bad_file, .. }
  }
}

test "a row may have the longest id, count and time, and no more" {
  id = "é".repeat(32)
  expect parse(header + "{id},wipe,4294967295,1000000,{at},{id}").wipes[0].count
    == Count { counts: 4_294_967_295, seconds: 1_000_000 }
  expect why_refused(header + "{id}x,wipe,1,60,{at},").starts_with("id")
  expect why_refused(header + "W1,wipe,1,60,{at},{id}x").starts_with("background")
  expect why_refused(header + "W1,wipe,1,1000000.001,{at},").starts_with("seconds")
}

test "any text after the header is read or refused" (rest: Text) { _ = why_refused(header + rest) }

// A row to write. Its id is its position, and `names` is the position of its background.
data Vial {
  is_wipe: Bool,
  count: Count,
  counted_ms: u32,
  names: Position?,
  then: Gap,
  remark: Text,
}

type Position = Int where 0 <= it <= 5
type Gap = nothing_more | empty_line | bare_commas

// The ids are alike, and some need quotes.
fn id_at(position: Int) -> Text { ["V", "v", "V,", "\"V\" é"][position % 4] + "{position / 4}" }

fn Vial.counted_at(self) -> Moment { Moment.from_ms(1_800_000_000_000 + Int(@counted_ms)) }

// Writes the vials as CSV, with the columns in an order that `seed` picks.
fn write_file(vials: [Vial], seed: u64, line_ending: csv.LineEnding) -> Text {
  var order: List<Int> = [0, 1, 2, 3, 4, 5, 6], rng = random.new(seed)
  rng.shuffle(edit order)
  var out = csv.Writer.for_programs(',', line_ending), text = ""
  names: List<Text> = ["id", "kind", "counts", "seconds", "counted_at", "background", "remark"]
  out.write_row(order.map(column => names[column]))
  for i, vial in vials {
    cells: List<Text> = [
      id_at(i),
      if vial.is_wipe { "wipe" } else { "background" },
      "{vial.count.counts}",
      "{vial.count.seconds}",
      "{vial.counted_at()}",
      vial.names.map(named => id_at(named)) else "",
      vial.remark,
    ]

    out.write_row(order.map(column => cells[column]))
    text.add(out.take_text())
    text.add(match vial.then {
      :nothing_more => ""
      :empty_line => line_ending.text()
      :bare_commas => ", ,,,,,{line_ending.text()}"
    })
  }

  text
}

fn has_line_break(cell: Str) -> Bool { cell.has('\n') or cell.has('\r') }

test "each wipe that's written is read back with its own cells and its own background" (
  first: Vial,
  others: List<Vial>,
  seed: u64,
  line_ending: csv.LineEnding,
) {
  var vials: List<Vial> = [Vial { ..first, is_wipe: true }]
  vials.extend(others)
  if vials.any(vial => has_line_break(vial.remark)) {
    expect why_refused(write_file(vials, seed, line_ending)).contains("line break")
    for edit vial in vials {
      vial.remark = vial.remark.replace("\n", " ").replace("\r", " ")
    }
  }

  // A background may name only itself. Each that names another is refused in turn, and mended.
  for i in 0..vials.size {
    if vials[i].is_wipe or vials[i].names is none or vials[i].names == i { continue }
    expect why_refused(write_file(vials, seed, line_ending)).starts_with("the row {id_at(i)} ")
    vials[i].names = Position.of(i)
  }

  file = parse(write_file(vials, seed, line_ending))
  var wipes_seen = 0
  for i, vial in vials {
    if not vial.is_wipe { continue }
    found = file.wipes[wipes_seen]
    wipes_seen += 1
    expect found.id == id_at(i) and found.count == vial.count
    expect found.counted_at == vial.counted_at()
    expect file.background_of(found) == match vial.names {
      some(named) if named < vials.size and not vials[named].is_wipe => some(vials[named].count)
      else => none
    }
  }

  expect file.wipes.size == wipes_seen
}

test "a row with anything in it is never skipped" {
  column = each(0..7)
  row = List.filled_by(7, i => if i == column { "1" } else { "" }).join(",")
  file = "id,kind,counts,seconds,counted_at,background,cpm\nW1,wipe,1,60,{at},,1\n{row}"
  expect why_refused(file).contains("line 3")
}

// What a person may type in a cell. It goes into the file as it is, as with a counter that doesn't
// escape its cells.
table Typed | text: Str                             | is_allowed: Bool {
  word      | "sink"                                | true
  list      | "\"sink, tap, wipe, door\""           | true
  quoting   | "\"spill, 2\"\" wide\""               | true
  two_lines | "\"recounted\nbackground\""           | false
  long_list | "\"Also:\r\na, b, c, d, e, f, g, h\"" | false
  lone_cr   | "\"recounted\rtwice\""                | false
  ditto     | "\""                                  | false
  opening   | "\"see above"                         | false
  inches    | "disc of 2\""                         | false
}

data TypedRow { is_wipe: Bool, remark: Typed, slip: Slip? }
type Slip = capital_kind | local_date | missing_cell
type TypedRows = List<TypedRow> where 1 <= it.size <= 5
type Column = Int where 0 <= it <= 6

fn TypedRow.cells(self, id: Str) -> List<Text> {
  var cells: List<Text> = [id, if @is_wipe { "wipe" } else { "background" }, "1", "60", at, ""]
  match @slip else return cells {
    :capital_kind => cells[1] = cells[1].upper_ascii()
    :local_date => cells[4] = "01/05/2027 14:00"
    :missing_cell => _ = cells.pop()
  }

  cells
}

fn line_with(take cells: List<Text>, column: Column, remark: Typed) -> Text {
  cells.insert(min(column, cells.size), remark.text)
  cells.join(",") + "\n"
}

test "whatever is typed, each row is read, or the file is refused at the first that's wrong" (
  heading: Typed,
  typed: TypedRows,
  column: Column,
) {
  rows = typed + [TypedRow { is_wipe: true, remark: :word, slip: none }]
  var text = line_with(header.trim().split(',').map(name => Text(name)), column, heading)
  var is_right: List<Bool> = [heading.is_allowed]
  for i, row in rows {
    text.add(line_with(row.cells("V{i}"), column, row.remark))
    is_right.push(row.remark.is_allowed and row.slip is none)
  }

  if is_right.find(false) is some(first_wrong) {
    expect why_refused(text).contains("line {first_wrong + 1}")
    return
  }

  file = parse(text)
  for i, row in rows {
    expect file.wipes.any(wipe => wipe.id == "V{i}") == row.is_wipe
    expect file.backgrounds.has("V{i}") == not row.is_wipe
  }
}

test "a remark of several lines is refused, whatever it says" {
  remark = each(
    "wipe,,,,,,\n",
    "{at},,,,,,\n",
    "wipe, {at}\nagain",
    ",2027-03-08,\n,wipe,,,",
    "2027-03-01,,,,,,background\n",
  )
  expect why_refused("remark,{header}\"{remark}\",W1,wipe,1,60,{at},").contains("line 2")
}

test "a remark of one line is read, even if it's like a row" {
  expect parse("remark,{header}\"W2,wipe,1,60,{at},,\",W1,wipe,1,60,{at},").wipes.size == 1
}

test "a line break refuses a row that's otherwise blank, and empty lines count toward its number" {
  (ending, line_break) = (each("\n", "\r\n"), each("\n", "\r\n", "\r"))
  lines: List<Text> = ["", header.trim(), "", ",\"{line_break}\",", "W1,wipe,1,60,{at},"]
  expect why_refused(lines.join(ending))
    == "a cell on line 4 has a line break or a stray quote (a row has to be one line)"
}

// With so few headings, they often repeat. The last two are those of columns that are read.
table Heading | text: Str    | is_read: Bool {
  unnamed     | ""           | false
  space       | " "          | false
  upper       | "CPM"        | false
  lower       | "cpm"        | false
  similar     | "counts 2"   | false
  counts      | " Counts"    | true
  background  | "background" | true
}

data Extra { column: Column, heading: Heading, cell: Text }
type Extras = List<Extra> where it.size <= 4

test "other columns change nothing, and a second column of one that's read is refused" (
  extras: Extras,
) {
  plain = header + "B1,background,100,600,{at},\nW1,wipe,5,60,{at},B1"
  var out = csv.Writer.for_programs(',')
  for i, row in csv.rows(plain, ',') {
    var cells = copy row
    for extra in extras {
      cells.insert(extra.column, if i == 0 { Text(extra.heading.text) } else { extra.cell })
    }

    out.write_row(cells)
  }

  text = out.take_text()
  if extras.any(extra => extra.heading.is_read) {
    expect why_refused(text).contains("two columns")
  } else if extras.any(extra => has_line_break(extra.cell)) {
    expect why_refused(text).starts_with("a cell on line 2 has a line break")
  } else {
    expect parse(text) == parse(plain)
  }
}
