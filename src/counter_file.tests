const header = "id,kind,counts,seconds,counted_at,background\n"
const at = "2027-03-01T08:00:00Z"

fn why_refused(text: [u8]) -> Text {
  _ = parse(text) catch e { return e.message }
  "it wasn't refused"
}

test "each wipe is paired with the background that it names, wherever that is in the file" {
  file = parse(
    header + """
      B1,background,100,60,{at},
      W1,wipe,130,59.5,{at},B2
      W2,wipe,140,60,{at},B1
      B2,background,900,600,{at},
      """
  )
  expect file.wipes.map(wipe => "{wipe.id}") == ["W1", "W2"]
  expect file.wipes[0].count == Count { counts: 130, seconds: 59.5 }
  expect file.background_of(file.wipes[0]) == some(Count { counts: 900, seconds: 600 })
  expect file.background_of(file.wipes[1]) == some(Count { counts: 100, seconds: 60 })
}

test "a wipe has no background if it names none, a missing one, itself or another wipe" {
  named = each("", "B9", "b1", "W1", "W2")
  file = parse(header + "B1,background,1,60,{at},\nW1,wipe,1,60,{at},{named}\nW2,wipe,1,60,{at},B1")
  expect file.background_of(file.wipes[0]) is none
}

test "a spreadsheet's export is read, with its columns in any order and its extra ones ignored" {
  text = "\u{feff}Kind, ID ,CPM,Background,Counts,Seconds,Counted_at\r\n"
    + "wipe, W1 ,5.0, ,5,60,2027-03-01T09:00:00+01:00\r\n,,,,,,\r\n\r\n"
  expect parse(text).wipes == parse(header + "W1,wipe,5,60,{at},").wipes
}

test "a row that can't be read refuses the file, and the message says where" {
  (row, column) = each(
    (",wipe,1,60,{at},", "id"),
    ("\"W\n2\",wipe,1,60,{at},", "id"),
    ("W2,swipe,1,60,{at},", "kind"),
    ("W2,wipe,-1,60,{at},", "counts"),
    ("W2,wipe,1.5,60,{at},", "counts"),
    ("W2,wipe,4294967296,60,{at},", "counts"),
    ("W2,wipe,1,-60,{at},", "seconds"),
    ("W2,wipe,1,0.0001,{at},", "seconds"),
    ("W2,wipe,1,,{at},", "seconds"),
    ("W2,wipe,1,60,2027-03-01T08:00:00,", "counted_at"),
    ("W2,wipe,1,60,+12027-03-01T08:00:00Z,", "counted_at"),
    ("W2,wipe,1,60", "cells"),
  )
  message = why_refused(header + "W1,wipe,1,60,{at},\n" + row)
  expect message.contains("line 3") and message.contains(column)
}

test "an id can't be used twice" {
  kind = each("wipe", "background")
  expect why_refused(header + "A,wipe,1,60,{at},\nA,{kind},1,60,{at},") == "two rows have the id A"
}

expect why_refused("") == "the file has no wipes"
expect why_refused(header + "B1,background,1,60,{at},") == "the file has no wipes"
expect why_refused([0xff]) == "the file isn't UTF-8 text"
expect why_refused("id,kind,counts,seconds,counted_at\nW1,wipe,1,60,{at}").contains("background")

test "a file may have 2,000 rows" {
  full = header + List.filled_by(2_000, i => "W{i},wipe,1,60,{at},\n").join("")
  expect parse(full).wipes.size == 2_000
  expect why_refused(full + "B,background,1,60,{at},") == "the file has more than 2000 rows"
}

test "any text after the header is read or refused" (rest: Text) { _ = why_refused(header + rest) }
