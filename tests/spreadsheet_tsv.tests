// A spreadsheet's tab-separated file has quotes and no escapes.

import csv
import quoting { Rows }
import quoting/presets
import ./helpers { bom, joinings }

test "a spreadsheet's backslashes and quoted lines come back whole" {
  sheet = Rows(presets.spreadsheet_tsv_rows)
  file = `C:\temp\new` + "\t\"a\nb\"\t1,5\r\n"
  expect sheet.read(bom + file) == [[`C:\temp\new`, "a\nb", "1,5"]]
  expect sheet.write([[`C:\temp\new`, "a\nb", "1,5"]]) == file
}

test "the TSV preset doesn't guess that a file is a spreadsheet's" {
  expect Rows(presets.tsv_rows).read(`C:\temp\new`) == [["C:\temp\new"]]
}

test "a spreadsheet's rows agree with the csv library's for tabs, both ways" {
  sheet = Rows(presets.spreadsheet_tsv_rows)
  count = each(1, 2)
  samples =
    joinings(3, ["t", `\`, `"`, ",", "\t", "\r", "\n"]).map(text => List.filled(count, text))
  var writer = csv.Writer.for_programs('\t', each(:crlf, :lf))
  for row in samples { writer.write_row(row) }
  expect sheet.read(each("", bom) + writer.take_text()) == samples
  expect csv.rows(sheet.write(samples), '\t') == samples
}
