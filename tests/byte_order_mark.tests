// A table for rows may skip the U+FEFF that a spreadsheet puts first.

import quoting { EscapeTable, Escaper, Fault, Fence, RowFault, RowTable, Rows }
import quoting/presets { csv_rows, spreadsheet_tsv_rows, tsv_rows }
import ./helpers { Reading, bom, joinings, real_read }

// Like the CSV preset, but with the default for the byte order mark.
const plain_rows = RowTable {
  fields: presets.csv,
  separator: ',',
  ending: "\r\n",
  other_endings: ["\n"],
  quoting: :when_needed,
}

test "the byte order mark is skipped, and counts in where the rows end" {
  csv = Rows(csv_rows)
  input = "{bom}id,name\r\n12,Ann\r\n"
  expect csv.read(input) == [["id", "name"], ["12", "Ann"]]
  expect csv.read_at(input, 0) is some((first, 12)) and first == ["id", "name"]
  expect csv.read_at(input, 12) is some((second, 20)) and second == ["12", "Ann"]
  expect csv.read_at(input, 20) is none
  expect csv.write(csv.read(input)) == "id,name\r\n12,Ann\r\n"
}

test "the field after the byte order mark may be quoted" {
  expect Rows(csv_rows).read("{bom}\"id\",\"name\"\n") == [["id", "name"]]
}

test "the byte order mark alone has no rows" {
  rows = Rows(each(csv_rows, tsv_rows))
  expect rows.read(bom) == []
  expect rows.read_at(bom, each(0, 3)) is none
}

test "the field after the byte order mark may be empty" {
  expect Rows(csv_rows).read("{bom}\n") == [[""]]
  expect Rows(csv_rows).read("{bom},a") == [["", "a"]]
}

test "a fault's position counts the byte order mark" {
  csv = Rows(csv_rows)
  (input, expected) = each(
    ("{bom}a,b\"c", RowFault { at: 6, reason: :unquoted('"'), row: 0, field: 1 }),
    ("{bom}\"a", RowFault { at: 5, reason: :not_closed, row: 0, field: 0 }),
  )
  expect csv.read(input) fails RowFault(fault) and fault == expected
  expect csv.read_at(input, 0) fails RowFault(fault) and fault == expected
}

test "a file reads the same with the byte order mark, except that its fault is three bytes later" {
  (table, parts) = each(
    (csv_rows, [bom, "é", `"`, ",", "\r", "\n"]),
    (tsv_rows, [bom, "t", `\`, "\t", "\r", "\n"]),
    (spreadsheet_tsv_rows, [bom, ",", `"`, "\t", "\r", "\n"]),
  )
  rows = Rows(table)
  for file in joinings(5, parts).filter(file => not file.starts_with(bom)) {
    expect real_read(rows, bom + file) == match real_read(rows, file) {
      :rows(found) => Reading.rows(found)
      :fault(fault) => Reading.fault(RowFault { ..fault, at: fault.at + 3 })
    }
  }
}

test "after byte 0, U+FEFF is an ordinary character" {
  csv = Rows(csv_rows)
  input = "a\n{bom}b"
  expect csv.read(input) == [["a"], ["{bom}b"]]
  expect csv.read_at(input, 2) is some((row, 6)) and row == ["{bom}b"]
  expect csv.read("\"{bom}a\",{bom}") == [["{bom}a", bom]]
}

test "only one byte order mark is skipped" {
  rows = Rows(each(csv_rows, tsv_rows))
  input = "{bom}{bom}a"
  expect rows.read(input) == [["{bom}a"]]
  expect rows.read_at(input, each(0, 3)) is some((row, 7)) and row == ["{bom}a"]
}

test "a character that only begins as the byte order mark does isn't skipped" {
  expect Rows(csv_rows).read("\u{fefc}a") == [["\u{fefc}a"]]
}

test "TSV is decoded from after the byte order mark" {
  expect Rows(tsv_rows).read("{bom}a\tb\\tc\n") == [["a", "b\tc"]]
}

test "by default, the byte order mark is part of the first field" {
  rows = Rows(plain_rows)
  expect rows.read("{bom}id") == [["{bom}id"]]
  expect rows.read_at(bom, 0) is some((row, 3)) and row == [bom]
}

test "neither a quotation nor a fence skips the byte order mark" {
  expect Escaper(presets.json).decode("{bom}\"a\"") fails Fault { at: 0, reason: :not_opened }
  expect Fence(presets.rust_raw).decode("{bom}r\"a\"") fails Fault { at: 0, reason: :not_opened }
}

// Writing at once and row by row both have to give `expected`, which has to read back.
fn expect_written(table: RowTable, rows: [List<Text>], expected: Str) {
  format = Rows(table)
  var appended = ""
  for row in rows { format.append(edit appended, row) }
  expect format.write(rows) == expected
  expect appended == expected
  expect format.read(expected) == rows
}

test "a field that would be taken for the byte order mark is quoted, and no other is" {
  expect_written(csv_rows, [["{bom}a", "{bom}b"], ["{bom}c"]], "\"{bom}a\",{bom}b\r\n{bom}c\r\n")
  expect_written(csv_rows, [[bom]], "\"{bom}\"\r\n")
  expect_written(csv_rows, [["a{bom}"]], "a{bom}\r\n")
  expect_written(csv_rows, [["", bom]], ",{bom}\r\n")
}

test "with no quotes to use, an extra byte order mark is written for the reader to skip" {
  expect_written(tsv_rows, [["{bom}a", bom], [bom]], "{bom}{bom}a\t{bom}\n{bom}\n")
  expect_written(tsv_rows, [["{bom}b"]], "{bom}{bom}b\n")
  expect_written(tsv_rows, [["{bom}{bom}"]], "{bom}{bom}{bom}\n")
}

test "an extra byte order mark is written where the table's own U+FEFF would come first" {
  expect_written(RowTable { ..csv_rows, separator: '\u{feff}' }, [["", "a"]], "{bom}{bom}a\r\n")

  fields = EscapeTable { ..presets.csv, open: bom }
  expect_written(RowTable { ..csv_rows, fields }, [[","]], "{bom}{bom},\"\r\n")
}

test "pieces of CSV that were written apart can be joined" {
  csv = Rows(csv_rows)
  expect csv.read(csv.write([["a"]]) + csv.write([["{bom}b"]])) == [["a"], ["{bom}b"]]
}

test "a later piece of TSV gains a U+FEFF, unless its table doesn't skip the byte order mark" {
  tsv = Rows(tsv_rows)
  later = Rows(RowTable { ..tsv_rows, skips_byte_order_mark: false })
  first = tsv.write([["a"]])
  expect tsv.read(first + tsv.write([["{bom}b"]])) == [["a"], ["{bom}{bom}b"]]
  expect tsv.read(first + later.write([["{bom}b"]])) == [["a"], ["{bom}b"]]
}

test "by default, a first field that begins with U+FEFF is written like any other" {
  expect_written(plain_rows, [["{bom}a"]], "{bom}a\r\n")
  expect_written(RowTable { ..tsv_rows, skips_byte_order_mark: false }, [[bom]], "{bom}\n")
}
