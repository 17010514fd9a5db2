// A tour of the package: a table of your own, a fault, a refused table, a quotation inside a
// longer line, rows and a fence.

import quoting { CharRange, Escape, EscapeTable, Escaper, Fence, NumericEscape, Rows }
import quoting/presets

const log_field = EscapeTable {
  open: "[",
  close: "]",
  escapes: [Escape { char: ']', spelling: `\]` }, Escape { char: '\\', spelling: `\\` }],
  numeric: NumericEscape {
    ranges: [CharRange { first: '\u{0}', last: '\u{1f}' }],
    prefix: `\x`,
    width: 2,
  },
}

fn show_own_table() {
  escaper = Escaper(log_field)
  quoted = escaper.encode("rows[0]\tok")
  Console.print(quoted)
  Console.print(escaper.decode(quoted))

  _ = escaper.decode(`[rows\q]`) catch fault { Console.print("malformed {fault}") }
  _ = Escaper(EscapeTable { ..log_field, close: ")" }) catch why { Console.print("refused: {why}") }
}

fn show_quotation_in_line() {
  escaper = Escaper(log_field)
  var line = "path="
  start = line.size
  escaper.encode_into(edit line, "rows[0]")
  line.add(" status=ok")
  Console.print(line)

  (path, end) = escaper.decode_at(line, start)
  Console.print("the path is {path}, and ends at byte {end}")
}

fn show_rows() {
  csv = Rows(presets.csv_rows)
  var sheet = ""
  for row in csv.read("12,Ann\n\"13\",\"Smith, J\"") { csv.append(edit sheet, row) }
  Console.print(sheet.trim_end())

  _ = csv.read("id,size\n12,7\" single") catch fault { Console.print("malformed {fault}") }
}

fn show_fence() {
  block = Fence(presets.markdown_block("markdown"))
  Console.print(block.encode("Run this:\n```sh\nmake\n```"))
}

fn main() {
  show_own_table()
  show_quotation_in_line()
  show_rows()
  show_fence()
}
