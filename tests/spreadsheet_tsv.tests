// A spreadsheet's tab-separated file has quotes and no escapes.

import quoting { Rows }
import quoting/presets
import ./helpers { mark }

test "a spreadsheet's backslashes and quoted lines come back whole" {
  sheet = Rows(presets.tsv_rows)
  file = `C:\temp\new` + "\t\"a\nb\"\t1,5\r\n"
  expect sheet.read(mark + file) == [[`C:\temp\new`, "a\nb", "1,5"]]
  expect sheet.write([[`C:\temp\new`, "a\nb", "1,5"]]) == file
}
