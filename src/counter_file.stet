// Reads a counter's output file, which is CSV with a row for each vial.
import csv
import time
import ./counting { Count, CountingTime, Counts }
import ./labels { SampleId }
import ./refusal { Refusal }

pub const max_rows = 2_000
const max_columns = 1_000

pub data CounterFile { wipes: List<WipeRow>, backgrounds: Map<Text, Count> }

// `background` is the id that the row gives for its background, which the file may not have.
pub data WipeRow { id: SampleId, count: Count, counted_at: Moment, background: SampleId? }

type Kind = wipe | background

data Row {
  id: SampleId,
  kind: Kind,
  counts: Counts,
  seconds: CountingTime,
  counted_at: Moment,
  background: SampleId?,
}

Row is csv.Csv

// A row that can't be read refuses the whole file, since skipping it could lose a contaminated
// wipe.
pub fn parse(bytes: [u8]) -> CounterFile {
  // No row is dropped, and none is made up.
  claim if succeeds {
    result.wipes.size + result.backgrounds.size == filled_rows(after_header(bytes))
  }

  // Each line after the header is a blank row, a wipe or a background.
  claim if succeeds {
    bytes.utf8() is some(text)
      and result.wipes.size + result.backgrounds.size == rows_after_header(text.lines())
  }

  claim if succeeds {
    bytes.utf8() is some(text) and if read_rows(text) returns rows { result.is_made_of(rows) }
  }

  claim if succeeds { result.wipes.size > 0 }

  text = bytes.utf8() else fail bad_file("the file isn't UTF-8 text")
  rows = read_rows(text) catch e {
    match e {
      csv.ParseError(problem) => fail bad_file("{problem}")
      csv.RecordError(problem) => fail bad_file("{problem}")
      Refusal(refusal) => fail refusal
    }
  }

  from_rows(rows)
}

fn from_rows(rows: [Row]) -> CounterFile {
  claim succeeds == (has_unique_ids(rows) and rows.any(row => row.kind == :wipe))
  claim if succeeds { result.is_made_of(rows) and result.wipes.size > 0 }

  var file = CounterFile { wipes: [], backgrounds: Map() }, ids = Set<Text>()
  for done, row in rows {
    invariant file.is_made_of(rows[..done]) and has_unique_ids(rows[..done])
    invariant every id: Text { ids.has(id) == rows[..done].any(earlier => earlier.id == id) }

    if ids.has(row.id) { fail bad_file("two rows have the id {row.id}") }
    ids.add(row.id)
    count = Count { counts: row.counts, seconds: row.seconds }
    match row.kind {
      :background => file.backgrounds[row.id] = count
      :wipe => file.wipes.push(WipeRow {
        id: row.id,
        count,
        counted_at: row.counted_at,
        background: row.background,
      })
    }
  }

  if file.wipes.is_empty() { fail bad_file("the file has no wipes") }
  file
}

spec fn has_unique_ids(rows: [Row]) -> Bool {
  every i in 0..rows.size {
    every j in 0..i { rows[i].id != rows[j].id }
  }
}

// Whether the wipes are just the rows of that kind, in order, and the backgrounds just the others.
spec fn CounterFile.is_made_of(self, rows: [Row]) -> Bool {
  @wipes == rows.filter(row => row.kind == :wipe).map(row => row.as_wipe())
    and @wipes.size + @backgrounds.size == rows.size
    and every row in rows {
      if row.kind == :background { @backgrounds.get(row.id) == row.count() }
    }
    and every id, _ in @backgrounds {
      any row in rows { row.kind == :background and row.id == id }
    }
}

spec fn Row.count(self) -> Count { Count { counts: @counts, seconds: @seconds } }

spec fn Row.as_wipe(self) -> WipeRow {
  WipeRow { id: @id, count: @count(), counted_at: @counted_at, background: @background }
}

// How many rows of this CSV text have anything in them.
spec fn filled_rows(text: [u8]) -> Int { count_filled(csv.table_of(text, ',')) }

spec fn count_filled(table: [List<List<u8>>]) -> Int {
  if table.size == 0 { return 0 }
  Int(not is_blank_row(table[0])) + count_filled(table[1..])
}

// How many lines have anything in them, after the header, which is the first that isn't empty.
spec fn rows_after_header(lines: [Str]) -> Int {
  header = lines.find_where(line => line != "") else return 0
  lines[header + 1..].count(line => not is_blank_row(csv.cells_of(line, ',')))
}

spec fn is_blank_row(cells: [List<u8>]) -> Bool {
  every cell in cells {
    every char in utf8_chars(cell) { is_blank_char(char) }
  }
}

spec fn after_header(text: [u8]) -> List<u8> {
  csv.after_records(csv.without_bom(text, true), ',', false, 1)
}

fn read_rows(text: Str) -> List<Row> {
  claim if succeeds { result.size == filled_rows(after_header(text)) }

  // The header is read as a row, since a reader that has names refuses any two that are the same.
  var reader = csv.reader(text, ','), rows = List<Row>()
  reader.max_cells = max_columns
  if not reader.next() { return rows }
  refuse_hidden_rows(reader.row, reader.line)
  columns = Columns.find(reader.row)
  while reader.next() {
    invariant rows.size + filled_rows(reader.remaining()) == filled_rows(after_header(text))
    invariant reader.separator_byte() == ',' and not reader.is_exact()

    // A spreadsheet may leave rows of bare commas.
    if reader.row.all(cell => cell.is_blank()) { continue }
    if rows.size == max_rows { fail bad_file("the file has more than {max_rows} rows") }
    refuse_hidden_rows(reader.row, reader.line)
    rows.push(columns.decode(reader.row, reader.line))
  }

  rows
}

const column_names = csv.column_names<Row>()

// How many columns a file has, and the position of each of `column_names` among them.
type Columns { count: Int, positions: List<Int> }

fn Columns.find(header: [Text]) -> Columns {
  headings = header.map(heading => heading.trim().lower_ascii())
  positions = column_names.map(name => {
    if headings.count(heading => heading == name) > 1 {
      fail bad_file("two columns have the name {name}")
    }

    Int(headings.find(name) else fail bad_file("no column has the name {name}"))
  })

  Columns { count: header.size, positions }
}

fn Columns.decode(self, cells: [Text], line: Size) -> Row {
  if cells.size != @count { fail csv.ParseError { line, kind: :wrong_cell_count } }

  // The library decodes only what it has parsed, so give it a file of just the cells that are read.
  var out = csv.Writer.for_programs(',')
  out.write_row(column_names)
  for position in @positions {
    out.write_cell(if cells[position].is_blank() { "" } else { cells[position] })
  }

  text = out.take_text()
  var reader = csv.named_reader(text, ',')
  if not reader.next() { panic("a row was written") }
  reader.decode<Row>(csv.RecordOptions { trim_cells: true }) catch problem {
    fail csv.RecordError { ..problem, line }
  }
}

// Two stray quotes in one column, such as ditto marks, make a single cell of all that's between
// them, and the rows in it would be lost.
fn refuse_hidden_rows(cells: [Text], line: Int) {
  for position, cell in cells {
    if hides_row(cell, cells_before: position, cells_after: cells.size - 1 - position) {
      fail bad_file("a quote in the row on line {line} takes in a later row (remove stray quotes)")
    }
  }
}

// Such a cell has the rest of one row and the start of another, and so a cell from every column.
fn hides_row(cell: Str, cells_before: Int, cells_after: Int) -> Bool {
  last_line = cell.cut_last('\n').1 else return false
  first_line = cell.cut('\n').0
  if first_line.count(",") < cells_after or last_line.count(",") < cells_before { return false }
  cell.split_in(cell_ends).any(part => Kind.from_name(part.trim()) is not none)
    and cell.split_in(cell_ends).any(part => starts_with_date(part.trim()))
}

const cell_ends = ascii_set(",\n")

fn starts_with_date(text: Str) -> Bool { time.Date.parse(text.first_bytes(10)) is not none }

fn bad_file(message: Str) -> Refusal { Refusal { reason: :bad_file, message } }

// The count of the background that this wipe names. It's none if the wipe names no row, or one that
// isn't a background.
pub fn CounterFile.background_of(self, wipe: WipeRow) -> Count? {
  copy (try @backgrounds.get(try wipe.background))
}
