// Gets the rows out of a counter's output file, which is CSV with a line for each vial.
import csv
import ./counting { CountingTime, Counts }
import ./csv_record
import ./labels { SampleId }
import ./refusal { Refusal, bad_file }

pub const max_rows = 2_000
const max_columns = 1_000

pub type Kind = wipe | background

pub data Row {
  id: SampleId,
  kind: Kind,
  counts: Counts,
  seconds: CountingTime,
  counted_at: Moment,
  background: SampleId?,
}

Row is csv.Csv

// A row that can't be read refuses the whole file, since skipping it could lose a contaminated
// wipe.
//
// A row is one line, so the text is split into lines before it's read as CSV. Otherwise two stray
// quotes, such as ditto marks, would make a single cell of all the rows between them.
pub fn read(text: Str) -> List<Row> {
  claim if succeeds { result.size == rows_after_header(text.lines()) }

  lines = text.lines()
  header = lines.find_where(line => line != "") else return []
  columns = Columns.find(cells_in(lines[header], header + 1))
  var rows = List<Row>()
  for index in header + 1..lines.size {
    invariant rows.size == count_filled(lines[header + 1..index])

    cells = cells_in(lines[index], index + 1)

    // A spreadsheet may leave rows of bare commas.
    if cells.all(cell => cell.is_blank()) { continue }
    if rows.size == max_rows { fail bad_file("the file has more than {max_rows} rows") }
    rows.push(columns.decode(cells, index + 1))
  }

  rows
}

fn cells_in(text: Str, line: Size) -> List<Text> {
  claim if succeeds {
    result.all(cell => cell.is_blank()) == is_blank_row(csv.cells_of(text, ','))
  }

  var reader = csv.reader_with_blank_lines(text, ',')
  reader.max_cells = max_columns
  _ = reader.next() catch problem {
    if problem.kind == :unclosed_quote { fail line_break_in(line) }
    fail bad_file("{csv.ParseError { ..problem, line }}")
  }

  if text.has('\r') { fail line_break_in(line) }
  reader.row
}

fn line_break_in(line: Size) -> Refusal {
  bad_file("a cell on line {line} has a line break or a stray quote (a row has to be one line)")
}

const column_names = csv.column_names<Row>()

// How many columns a file has, and the position of each of `column_names` among them.
type Columns { count: Int, positions: List<Int> }

fn Columns.find(header: [Text]) -> Columns {
  headings = header.map(heading => heading.trim().lower_ascii())
  positions = column_names.map(name => {
    if headings.count(heading => heading == name) > 1 {
      fail bad_file("two columns have the name {name}")
    }

    Int(headings.find(name) else fail bad_file("no column has the name {name}"))
  })

  Columns { count: header.size, positions }
}

fn Columns.decode(self, cells: [Text], line: Size) -> Row {
  if cells.size != @count {
    fail bad_file("{csv.ParseError { line, kind: :wrong_cell_count }}")
  }

  wanted =
    @positions.map(position => if cells[position].is_blank() { "" } else { cells[position][..] })
  csv_record.decode<Row>(column_names, wanted) catch e {
    match e {
      csv.RecordError(problem) => fail bad_file("{csv.RecordError { ..problem, line }}")
      csv.ParseError(problem) => fail bad_file("{problem}")
    }
  }
}

// The rest is for the claims, and never runs.

// How many lines have anything in them, after the header, which is the first that isn't empty.
pub spec fn rows_after_header(lines: [Str]) -> Int {
  header = lines.find_where(line => line != "") else return 0
  count_filled(lines[header + 1..])
}

spec fn count_filled(lines: [Str]) -> Int {
  lines.count(line => not is_blank_row(csv.cells_of(line, ',')))
}

spec fn is_blank_row(cells: [List<u8>]) -> Bool {
  every cell in cells {
    every char in utf8_chars(cell) { is_blank_char(char) }
  }
}
