// A table for rows may skip the U+FEFF that a spreadsheet puts first.

import quoting { EscapeTable, Escaper, Fault, Fence, RowFault, RowTable, Rows }
import quoting/presets { csv_rows, tsv_rows }
import ./helpers { mark }

// Like the CSV preset, but with the default for the mark.
const plain_rows = RowTable {
  fields: presets.csv,
  separator: ',',
  ending: "\r\n",
  other_endings: ["\n"],
  quoting: :when_needed,
}

test "the mark is skipped, and counts in where the rows end" {
  csv = Rows(csv_rows)
  input = "{mark}id,name\r\n12,Ann\r\n"
  expect csv.read(input) == [["id", "name"], ["12", "Ann"]]
  expect csv.read_at(input, 0) is some((first, 12)) and first == ["id", "name"]
  expect csv.read_at(input, 12) is some((second, 20)) and second == ["12", "Ann"]
  expect csv.read_at(input, 20) is none
  expect csv.write(csv.read(input)) == "id,name\r\n12,Ann\r\n"
}

test "the field after the mark may be quoted" {
  expect Rows(csv_rows).read("{mark}\"id\",\"name\"\n") == [["id", "name"]]
}

test "the mark alone has no rows" {
  rows = Rows(each(csv_rows, tsv_rows))
  expect rows.read(mark) == []
  expect rows.read_at(mark, each(0, 3)) is none
}

test "the field after the mark may be empty" {
  expect Rows(csv_rows).read("{mark}\n") == [[""]]
  expect Rows(csv_rows).read("{mark},a") == [["", "a"]]
}

test "a fault's position counts the mark" {
  csv = Rows(csv_rows)
  (input, expected) = each(
    ("{mark}a,b\"c", RowFault { at: 6, reason: :unquoted('"'), row: 0, field: 1 }),
    ("{mark}\"a", RowFault { at: 5, reason: :not_closed, row: 0, field: 0 }),
  )
  expect csv.read(input) fails RowFault(fault) and fault == expected
  expect csv.read_at(input, 0) fails RowFault(fault) and fault == expected
}

test "after byte 0, U+FEFF is an ordinary character" {
  csv = Rows(csv_rows)
  input = "a\n{mark}b"
  expect csv.read(input) == [["a"], ["{mark}b"]]
  expect csv.read_at(input, 2) is some((row, 6)) and row == ["{mark}b"]
  expect csv.read("\"{mark}a\",{mark}") == [["{mark}a", mark]]
}

test "only one mark is skipped" {
  rows = Rows(each(csv_rows, tsv_rows))
  input = "{mark}{mark}a"
  expect rows.read(input) == [["{mark}a"]]
  expect rows.read_at(input, each(0, 3)) is some((row, 7)) and row == ["{mark}a"]
}

test "a character that only begins as the mark does isn't skipped" {
  expect Rows(csv_rows).read("\u{fefc}a") == [["\u{fefc}a"]]
}

test "TSV is decoded from after the mark" {
  expect Rows(tsv_rows).read("{mark}a\tb\\tc\n") == [["a", "b\tc"]]
}

test "by default, the mark is part of the first field" {
  rows = Rows(plain_rows)
  expect rows.read("{mark}id") == [["{mark}id"]]
  expect rows.read_at(mark, 0) is some((row, 3)) and row == [mark]
}

test "neither a quotation nor a fence skips the mark" {
  expect Escaper(presets.json).decode("{mark}\"a\"") fails Fault { at: 0, reason: :not_opened }
  expect Fence(presets.rust_raw).decode("{mark}r\"a\"") fails Fault { at: 0, reason: :not_opened }
}

// Writing at once and row by row both have to give `expected`, which has to read back.
fn expect_written(table: RowTable, rows: [List<Text>], expected: Str) {
  format = Rows(table)
  var appended = ""
  for row in rows { format.append(edit appended, row) }
  expect format.write(rows) == expected
  expect appended == expected
  expect format.read(expected) == rows
}

test "a field that would be taken for the mark is quoted, and no other is" {
  expect_written(
    csv_rows,
    [["{mark}a", "{mark}b"], ["{mark}c"]],
    "\"{mark}a\",{mark}b\r\n{mark}c\r\n",
  )
  expect_written(csv_rows, [[mark]], "\"{mark}\"\r\n")
  expect_written(csv_rows, [["a{mark}"]], "a{mark}\r\n")
  expect_written(csv_rows, [["", mark]], ",{mark}\r\n")
}

test "with no quotes to use, an extra mark is written for the reader to skip" {
  expect_written(tsv_rows, [["{mark}a", mark], [mark]], "{mark}{mark}a\t{mark}\n{mark}\n")
  expect_written(tsv_rows, [["{mark}b"]], "{mark}{mark}b\n")
  expect_written(tsv_rows, [["{mark}{mark}"]], "{mark}{mark}{mark}\n")
}

test "so it is where the table's own U+FEFF would come first" {
  expect_written(RowTable { ..csv_rows, separator: '\u{feff}' }, [["", "a"]], "{mark}{mark}a\r\n")

  fields = EscapeTable { ..presets.csv, open: mark }
  expect_written(RowTable { ..csv_rows, fields }, [[","]], "{mark}{mark},\"\r\n")
}

test "a row may be appended to a mark of the caller's own" {
  rows = Rows(each(csv_rows, tsv_rows))
  row: List<Text> = [each("a", "{mark}a"), "b"]
  var out: Text = mark
  rows.append(edit out, row)
  expect rows.read(out) == [row]
}

test "pieces of CSV that were written apart can be joined" {
  csv = Rows(csv_rows)
  expect csv.read(csv.write([["a"]]) + csv.write([["{mark}b"]])) == [["a"], ["{mark}b"]]
}

test "a later piece of TSV gains a U+FEFF, unless its table doesn't skip the byte order mark" {
  tsv = Rows(tsv_rows)
  later = Rows(RowTable { ..tsv_rows, skips_byte_order_mark: false })
  first = tsv.write([["a"]])
  expect tsv.read(first + tsv.write([["{mark}b"]])) == [["a"], ["{mark}{mark}b"]]
  expect tsv.read(first + later.write([["{mark}b"]])) == [["a"], ["{mark}b"]]
}

test "a failed append writes no mark" {
  var out = ""
  fields = EscapeTable { ..tsv_rows.fields, forbidden_texts: ["b"] }
  expect Rows(RowTable { ..tsv_rows, fields }).append(edit out, [mark, "b"]) fails _
  expect out == ""
}

test "by default, a first field that begins with U+FEFF is written like any other" {
  expect_written(plain_rows, [["{mark}a"]], "{mark}a\r\n")
  expect_written(RowTable { ..tsv_rows, skips_byte_order_mark: false }, [[mark]], "{mark}\n")
}
