// Compares the presets for a spreadsheet's files with Stet's csv library.

import csv
import quoting { Rows }
import quoting/presets
import ./helpers { bom, joinings }

test "CSV and a spreadsheet's TSV agree with the csv library, both ways" {
  (table, separator) =
    each((presets.csv_rows, Ascii(',')), (presets.spreadsheet_tsv_rows, Ascii('\t')))
  rows = Rows(table)
  count = each(1, 2)
  texts = joinings(3, ["é", "t", " ", `\`, `"`, ",", "\t", "\r", "\n"])
  samples = texts.map(text => List.filled(count, text))
  var writer = csv.Writer.for_programs(separator, each(:crlf, :lf))
  for row in samples { writer.write_row(row) }
  expect rows.read(each("", bom) + writer.take_text()) == samples
  expect csv.rows(rows.write(samples), separator) == samples
}

test "CSV agrees with the csv library about the byte order mark" {
  rows = Rows(presets.csv_rows)
  file = bom + each("id,name\r\n", "\"id\",\"name\"\n", "a\n{bom}b")
  expect rows.read(file) == csv.rows(file, ',')
  expect csv.rows(rows.write([["{bom}a", bom]]), ',') == [["{bom}a", bom]]
}
