// A table for rows may skip the U+FEFF that a spreadsheet puts first.

import quoting { Escaper, Fault, Fence, RowFault, RowTable, Rows }
import quoting/presets
import ./helpers { mark }

const csv_rows = RowTable { ..presets.csv_rows, skips_byte_order_mark: true }
const tsv_rows = RowTable { ..presets.tsv_rows, skips_byte_order_mark: true }

// Like the CSV preset, but with the default for the mark.
const plain_rows = RowTable {
  fields: presets.csv,
  separator: ',',
  ending: "\r\n",
  other_endings: ["\n"],
  quoting: :when_needed,
}

test "the mark is skipped, and counts in where the rows end" {
  csv = Rows(csv_rows)
  input = "{mark}id,name\r\n12,Ann\r\n"
  expect csv.read(input) == [["id", "name"], ["12", "Ann"]]
  expect csv.read_at(input, 0) is some((first, 12)) and first == ["id", "name"]
  expect csv.read_at(input, 12) is some((second, 20)) and second == ["12", "Ann"]
  expect csv.read_at(input, 20) is none
  expect csv.write(csv.read(input)) == "id,name\r\n12,Ann\r\n"
}

test "the field after the mark may be quoted" {
  expect Rows(csv_rows).read("{mark}\"id\",\"name\"\n") == [["id", "name"]]
}

test "the mark alone has no rows" {
  rows = Rows(each(csv_rows, tsv_rows))
  expect rows.read(mark) == []
  expect rows.read_at(mark, each(0, 3)) is none
}

test "the field after the mark may be empty" {
  expect Rows(csv_rows).read("{mark}\n") == [[""]]
  expect Rows(csv_rows).read("{mark},a") == [["", "a"]]
}

test "a fault's position counts the mark" {
  csv = Rows(csv_rows)
  (input, expected) = each(
    ("{mark}a,b\"c", RowFault { at: 6, reason: :unquoted('"'), row: 0, field: 1 }),
    ("{mark}\"a", RowFault { at: 5, reason: :not_closed, row: 0, field: 0 }),
  )
  expect csv.read(input) fails RowFault(fault) and fault == expected
  expect csv.read_at(input, 0) fails RowFault(fault) and fault == expected
}

test "after byte 0, U+FEFF is an ordinary character" {
  csv = Rows(csv_rows)
  input = "a\n{mark}b"
  expect csv.read(input) == [["a"], ["{mark}b"]]
  expect csv.read_at(input, 2) is some((row, 6)) and row == ["{mark}b"]
  expect csv.read("\"{mark}a\",{mark}") == [["{mark}a", mark]]
}

test "only one mark is skipped" {
  rows = Rows(each(csv_rows, tsv_rows))
  input = "{mark}{mark}a"
  expect rows.read(input) == [["{mark}a"]]
  expect rows.read_at(input, each(0, 3)) is some((row, 7)) and row == ["{mark}a"]
}

test "a character that only begins as the mark does isn't skipped" {
  expect Rows(csv_rows).read("\u{fefc}a") == [["\u{fefc}a"]]
}

test "TSV is decoded from after the mark" {
  expect Rows(tsv_rows).read("{mark}a\tb\\tc\n") == [["a", "b\tc"]]
}

test "by default, the mark is part of the first field" {
  rows = Rows(plain_rows)
  expect rows.read("{mark}id") == [["{mark}id"]]
  expect rows.read_at(mark, 0) is some((row, 3)) and row == [mark]
}

test "neither a quotation nor a fence skips the mark" {
  expect Escaper(presets.json).decode("{mark}\"a\"") fails Fault { at: 0, reason: :not_opened }
  expect Fence(presets.rust_raw).decode("{mark}r\"a\"") fails Fault { at: 0, reason: :not_opened }
}
