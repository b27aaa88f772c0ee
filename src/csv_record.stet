// Makes a record of cells that are already split, as the csv library would if they were in a file.
import csv

// `names` has the name of each cell's column. The library decodes only text that it has parsed
// itself, so the cells are written out as a file of one row, which it then reads.
pub fn decode<T: csv.Csv + Owned>(names: [Text], cells: [Str]) -> T {
  var out = csv.Writer.for_programs(',')
  out.write_row(names)
  for cell in cells { out.write_cell(cell) }

  text = out.take_text()
  var reader = csv.named_reader(text, ',')
  _ = reader.next()  // This finds the row that was just written.
  reader.decode<T>(csv.RecordOptions { trim_cells: true })
}
