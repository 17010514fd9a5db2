// A tour of the package: a table of your own, a fault, a refused table, a CSV row by hand, whole
// rows and a fence.

import quoting { CharRange, Escape, EscapeTable, Escaper, Fence, NumericEscape, Rows }
import quoting/presets

const log_field = EscapeTable {
  open: "[",
  close: "]",
  escapes: [Escape { char: ']', spelling: `\]` }, Escape { char: '\\', spelling: `\\` }],
  numeric: NumericEscape {
    ranges: [CharRange { first: '\u{0}', last: '\u{1f}' }],
    prefix: `\x`,
    width: 2,
  },
}

fn show_own_table() {
  escaper = Escaper(log_field)
  quoted = escaper.encode("rows[0]\tok")
  Console.print(quoted)
  Console.print(escaper.decode(quoted))

  _ = escaper.decode(`[rows\q]`) catch fault { Console.print("malformed {fault}") }
  _ = Escaper(EscapeTable { ..log_field, close: ")" }) catch why { Console.print("refused: {why}") }
}

fn show_csv_row() {
  csv = Escaper(presets.csv)
  var row = ""
  for index, field in [`12" vinyl`, "jazz, live"] {
    if index > 0 { row.add(",") }
    csv.encode_into(edit row, field)
  }

  Console.print(row)
  (first, end) = csv.decode_at(row, 0)
  Console.print("the first field is {first}, and ends at byte {end}")
}

fn show_rows() {
  csv = Rows(presets.csv_rows)
  var sheet = ""
  for row in csv.read("12,Ann\n\"13\",\"Smith, J\"") { csv.append(edit sheet, row) }
  Console.print(sheet.trim_end())

  _ = csv.read("id,size\n12,7\" single") catch fault { Console.print("malformed {fault}") }
}

fn show_fence() {
  block = Fence(presets.markdown_block("markdown"))
  Console.print(block.encode("Run this:\n```sh\nmake\n```"))
}

fn main() {
  show_own_table()
  show_csv_row()
  show_rows()
  show_fence()
}
