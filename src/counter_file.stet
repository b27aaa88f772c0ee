// Reads a counter's output file, which is CSV with a row for each vial.
import csv
import ./counting { Count, CountingTime, Counts }
import ./labels { SampleId }
import ./refusal { Refusal }

pub const max_rows = 2_000
const max_columns = 1_000

pub data CounterFile { wipes: List<WipeRow>, backgrounds: Map<Text, Count> }

// `background` is the id that the row gives for its background, which the file may not have.
pub data WipeRow { id: SampleId, count: Count, counted_at: Moment, background: SampleId? }

type Kind = wipe | background

data Row {
  id: SampleId,
  kind: Kind,
  counts: Counts,
  seconds: CountingTime,
  counted_at: Moment,
  background: SampleId?,
}

Row is csv.Csv

// A row that can't be read refuses the whole file, since skipping it could lose a contaminated
// wipe.
pub fn parse(bytes: [u8]) -> CounterFile {
  text = bytes.utf8() else fail bad_file("the file isn't UTF-8 text")
  rows = read_rows(text) catch e {
    match e {
      csv.ParseError(problem) => fail bad_file("{problem}")
      csv.RecordError(problem) => fail bad_file("{problem}")
      Refusal(refusal) => fail refusal
    }
  }

  var file = CounterFile { wipes: [], backgrounds: Map() }, ids = Set<Text>()
  for row in rows {
    if ids.has(row.id) { fail bad_file("two rows have the id {row.id}") }
    ids.add(row.id)
    count = Count { counts: row.counts, seconds: row.seconds }
    match row.kind {
      :background => file.backgrounds[row.id] = count
      :wipe => file.wipes.push(WipeRow {
        id: row.id,
        count,
        counted_at: row.counted_at,
        background: row.background,
      })
    }
  }

  if file.wipes.is_empty() { fail bad_file("the file has no wipes") }
  file
}

fn read_rows(text: Str) -> List<Row> {
  var reader = csv.named_reader(text, ',', max_cells: max_columns), rows = List<Row>()
  reader.rename_columns(name => name.trim().lower_ascii())
  while reader.next() {
    // A spreadsheet may leave rows of bare commas.
    if reader.row.all(cell => cell.is_blank()) { continue }
    if rows.size == max_rows { fail bad_file("the file has more than {max_rows} rows") }
    rows.push(reader.decode<Row>(csv.RecordOptions { trim_cells: true }))
  }

  rows
}

fn bad_file(message: Str) -> Refusal { Refusal { reason: :bad_file, message } }

// The count of the background that this wipe names. It's none if the wipe names no row, or one that
// isn't a background.
pub fn CounterFile.background_of(self, wipe: WipeRow) -> Count? {
  copy (try @backgrounds.get(try wipe.background))
}
