// Reads a counter's output file, which is CSV with a line for each vial.
import csv
import ./counting { Count, CountingTime, Counts }
import ./csv_record
import ./labels { SampleId }
import ./refusal { Refusal }

pub const max_rows = 2_000
const max_columns = 1_000

pub data CounterFile { wipes: List<WipeRow>, backgrounds: Map<Text, Count> }

// `background` is the id that the row gives for its background, which the file may not have.
pub data WipeRow { id: SampleId, count: Count, counted_at: Moment, background: SampleId? }

type Kind = wipe | background

data Row {
  id: SampleId,
  kind: Kind,
  counts: Counts,
  seconds: CountingTime,
  counted_at: Moment,
  background: SampleId?,
}

Row is csv.Csv

// A row that can't be read refuses the whole file, since skipping it could lose a contaminated
// wipe.
pub fn parse(bytes: [u8]) -> CounterFile {
  // Each line after the header is a blank row, a wipe or a background.
  claim if succeeds {
    bytes.utf8() is some(text)
      and result.wipes.size + result.backgrounds.size == rows_after_header(text.lines())
  }

  claim if succeeds {
    bytes.utf8() is some(text) and if read_rows(text) returns rows { result.is_made_of(rows) }
  }

  // A row that names another as its background was meant as a wipe, so it can't go without a
  // result.
  claim if succeeds and bytes.utf8() is some(text) and read_rows(text) returns rows {
    every row in rows {
      if row.background is some(named) and named != row.id { result.wipes.has(row.as_wipe()) }
    }
  }

  claim if succeeds { result.wipes.size > 0 }

  text = bytes.utf8() else fail bad_file("the file isn't UTF-8 text")
  rows = read_rows(text) catch e {
    match e {
      csv.ParseError(problem) => fail bad_file("{problem}")
      csv.RecordError(problem) => fail bad_file("{problem}")
      Refusal(refusal) => fail refusal
    }
  }

  from_rows(rows)
}

fn from_rows(rows: [Row]) -> CounterFile {
  claim succeeds
    == (has_unique_ids(rows)
      and has_no_mislabeled_wipe(rows)
      and rows.any(row => row.kind == :wipe))
  claim if succeeds { result.is_made_of(rows) and result.wipes.size > 0 }

  var file = CounterFile { wipes: [], backgrounds: Map() }, ids = Set<Text>()
  for done, row in rows {
    invariant file.is_made_of(rows[..done]) and has_unique_ids(rows[..done])
    invariant every id: Text { ids.has(id) == rows[..done].any(earlier => earlier.id == id) }

    if ids.has(row.id) { fail bad_file("two rows have the id {row.id}") }
    ids.add(row.id)

    // It may name itself, as when the column is filled down.
    if row.kind == :background and row.background is some(named) and named != row.id {
      fail bad_file("the row {row.id} is labeled as a background, but names {named} as its own")
    }

    count = Count { counts: row.counts, seconds: row.seconds }
    match row.kind {
      :background => file.backgrounds[row.id] = count
      :wipe => file.wipes.push(WipeRow {
        id: row.id,
        count,
        counted_at: row.counted_at,
        background: row.background,
      })
    }
  }

  if file.wipes.is_empty() { fail bad_file("the file has no wipes") }
  file
}

spec fn has_unique_ids(rows: [Row]) -> Bool {
  every i in 0..rows.size {
    every j in 0..i { rows[i].id != rows[j].id }
  }
}

spec fn has_no_mislabeled_wipe(rows: [Row]) -> Bool {
  every row in rows {
    row.kind == :wipe or row.background is none or row.background == row.id
  }
}

// Whether the wipes are just the rows of that kind, in order, and the backgrounds just the others.
spec fn CounterFile.is_made_of(self, rows: [Row]) -> Bool {
  @wipes == rows.filter(row => row.kind == :wipe).map(row => row.as_wipe())
    and @wipes.size + @backgrounds.size == rows.size
    and every row in rows {
      if row.kind == :background { @backgrounds.get(row.id) == row.count() }
    }
    and every id, _ in @backgrounds {
      any row in rows { row.kind == :background and row.id == id }
    }
}

spec fn Row.count(self) -> Count { Count { counts: @counts, seconds: @seconds } }

spec fn Row.as_wipe(self) -> WipeRow {
  WipeRow { id: @id, count: @count(), counted_at: @counted_at, background: @background }
}

// How many lines have anything in them, after the header, which is the first that isn't empty.
spec fn rows_after_header(lines: [Str]) -> Int {
  header = lines.find_where(line => line != "") else return 0
  count_filled(lines[header + 1..])
}

spec fn count_filled(lines: [Str]) -> Int {
  lines.count(line => not is_blank_row(csv.cells_of(line, ',')))
}

spec fn is_blank_row(cells: [List<u8>]) -> Bool {
  every cell in cells {
    every char in utf8_chars(cell) { is_blank_char(char) }
  }
}

// A row is one line, so the text is split into lines before it's read as CSV. Otherwise two stray
// quotes, such as ditto marks, would make a single cell of all the rows between them.
fn read_rows(text: Str) -> List<Row> {
  claim if succeeds { result.size == rows_after_header(text.lines()) }

  lines = text.lines()
  header = lines.find_where(line => line != "") else return []
  columns = Columns.find(cells_in(lines[header], header + 1))
  var rows = List<Row>()
  for index in header + 1..lines.size {
    invariant rows.size == count_filled(lines[header + 1..index])

    cells = cells_in(lines[index], index + 1)

    // A spreadsheet may leave rows of bare commas.
    if cells.all(cell => cell.is_blank()) { continue }
    if rows.size == max_rows { fail bad_file("the file has more than {max_rows} rows") }
    rows.push(columns.decode(cells, index + 1))
  }

  rows
}

fn cells_in(text: Str, line: Size) -> List<Text> {
  claim if succeeds {
    result.all(cell => cell.is_blank()) == is_blank_row(csv.cells_of(text, ','))
  }

  var reader = csv.reader_with_blank_lines(text, ',')
  reader.max_cells = max_columns
  _ = reader.next() catch problem {
    if problem.kind == :unclosed_quote { fail line_break_in(line) }
    fail csv.ParseError { ..problem, line }
  }

  if text.has('\r') { fail line_break_in(line) }
  reader.row
}

fn line_break_in(line: Size) -> Refusal {
  bad_file("a cell on line {line} has a line break or a stray quote (a row has to be one line)")
}

const column_names = csv.column_names<Row>()

// How many columns a file has, and the position of each of `column_names` among them.
type Columns { count: Int, positions: List<Int> }

fn Columns.find(header: [Text]) -> Columns {
  headings = header.map(heading => heading.trim().lower_ascii())
  positions = column_names.map(name => {
    if headings.count(heading => heading == name) > 1 {
      fail bad_file("two columns have the name {name}")
    }

    Int(headings.find(name) else fail bad_file("no column has the name {name}"))
  })

  Columns { count: header.size, positions }
}

fn Columns.decode(self, cells: [Text], line: Size) -> Row {
  if cells.size != @count { fail csv.ParseError { line, kind: :wrong_cell_count } }

  wanted =
    @positions.map(position => if cells[position].is_blank() { "" } else { cells[position][..] })
  csv_record.decode<Row>(column_names, wanted) catch csv.RecordError(problem) {
    fail csv.RecordError { ..problem, line }
  }
}

fn bad_file(message: Str) -> Refusal { Refusal { reason: :bad_file, message } }

// The count of the background that this wipe names. It's none if the wipe names no row, or one that
// isn't a background.
pub fn CounterFile.background_of(self, wipe: WipeRow) -> Count? {
  copy (try @backgrounds.get(try wipe.background))
}
