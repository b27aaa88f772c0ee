// Makes wipes and backgrounds of the rows in a counter's output file, and pairs them.
import ./counter_rows { Row, rows_after_header }
import ./counting { Count }
import ./labels { SampleId }
import ./refusal { bad_file }

pub data CounterFile { wipes: List<WipeRow>, backgrounds: Map<Text, Count> }

// `background` is the id that the row gives for its background, which the file may not have.
pub data WipeRow { id: SampleId, count: Count, counted_at: Moment, background: SampleId? }

// The count of the background that this wipe names. It's none if the wipe names no row, or one that
// isn't a background.
pub fn CounterFile.background_of(self, wipe: WipeRow) -> Count? {
  copy (try @backgrounds.get(try wipe.background))
}

pub fn parse(bytes: [u8]) -> CounterFile {
  // Each line after the header is a blank row, a wipe or a background.
  claim if succeeds {
    bytes.utf8() is some(text)
      and result.wipes.size + result.backgrounds.size == rows_after_header(text.lines())
  }

  claim if succeeds {
    bytes.utf8() is some(text)
      and if counter_rows.read(text) returns rows { result.is_made_of(rows) }
  }

  // A row that names another as its background was meant as a wipe, so it can't go without a
  // result.
  claim if succeeds and bytes.utf8() is some(text) and counter_rows.read(text) returns rows {
    every row in rows {
      if row.background is some(named) and named != row.id { result.wipes.has(wipe_in(row)) }
    }
  }

  claim if succeeds { result.wipes.size > 0 }

  text = bytes.utf8() else fail bad_file("the file isn't UTF-8 text")
  from_rows(counter_rows.read(text))
}

fn from_rows(rows: [Row]) -> CounterFile {
  claim succeeds
    == (has_unique_ids(rows)
      and has_no_mislabeled_wipe(rows)
      and rows.any(row => row.kind == :wipe))
  claim if succeeds { result.is_made_of(rows) and result.wipes.size > 0 }

  var file = CounterFile { wipes: [], backgrounds: Map() }, ids = Set<Text>()
  for done, row in rows {
    invariant file.is_made_of(rows[..done]) and has_unique_ids(rows[..done])
    invariant every id: Text { ids.has(id) == rows[..done].any(earlier => earlier.id == id) }

    if ids.has(row.id) { fail bad_file("two rows have the id {row.id}") }
    ids.add(row.id)

    // It may name itself, as when the column is filled down.
    if row.kind == :background and row.background is some(named) and named != row.id {
      fail bad_file("the row {row.id} is labeled as a background, but names {named} as its own")
    }

    count = Count { counts: row.counts, seconds: row.seconds }
    match row.kind {
      :background => file.backgrounds[row.id] = count
      :wipe => file.wipes.push(WipeRow {
        id: row.id,
        count,
        counted_at: row.counted_at,
        background: row.background,
      })
    }
  }

  if file.wipes.is_empty() { fail bad_file("the file has no wipes") }
  file
}

// The rest is for the claims above, and never runs.

spec fn has_unique_ids(rows: [Row]) -> Bool {
  every i in 0..rows.size {
    every j in 0..i { rows[i].id != rows[j].id }
  }
}

spec fn has_no_mislabeled_wipe(rows: [Row]) -> Bool {
  every row in rows {
    row.kind == :wipe or row.background is none or row.background == row.id
  }
}

// Whether the wipes are just the rows of that kind, in order, and the backgrounds just the others.
spec fn CounterFile.is_made_of(self, rows: [Row]) -> Bool {
  @wipes == rows.filter(row => row.kind == :wipe).map(row => wipe_in(row))
    and @wipes.size + @backgrounds.size == rows.size
    and every row in rows {
      if row.kind == :background { @backgrounds.get(row.id) == count_in(row) }
    }
    and every id, _ in @backgrounds {
      any row in rows { row.kind == :background and row.id == id }
    }
}

spec fn count_in(row: Row) -> Count { Count { counts: row.counts, seconds: row.seconds } }

spec fn wipe_in(row: Row) -> WipeRow {
  WipeRow {
    id: row.id,
    count: count_in(row),
    counted_at: row.counted_at,
    background: row.background,
  }
}
