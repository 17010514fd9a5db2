// A row that's appended is a row of its own, even if the text's last ending was missing.

import quoting { Escape, EscapeTable, RowFault, RowTable, Rows, Unencodable, Unwritable }
import quoting/presets { csv_rows, spreadsheet_tsv_rows, tsv_rows }
import ./helpers { bom, joinings, shell_rows }

test "a row is appended to whatever is there" {
  var out = "keep"
  Rows(csv_rows).append(edit out, ["a", ","])
  expect out == "keep\r\na,\",\"\r\n"
}

test "an appended row begins after the ending that the text lacked" {
  csv = Rows(csv_rows)
  var out = "id,name\r\n12,Ann"
  csv.append(edit out, ["13", "Bob"])
  expect csv.read(out) == [["id", "name"], ["12", "Ann"], ["13", "Bob"]]
  expect out == "id,name\r\n12,Ann\r\n13,Bob\r\n"
  expect csv.read_at(out, 17) is some((row, 25)) and row == ["13", "Bob"]
}

test "an appended quoted field doesn't run into the quotation before it" {
  var out: Text = `"a"`
  Rows(csv_rows).append(edit out, ["b,c"])
  expect out == "\"a\"\r\n\"b,c\"\r\n"
}

test "an empty last field stays empty when a row is appended" {
  var out = "a\t"
  Rows(tsv_rows).append(edit out, ["c"])
  expect out == "a\t\nc\n"
}

test "no ending is added to a text that has one, or has no rows" {
  before = each("", "a\n", "a\r\n", bom)
  var out: Text = before
  Rows(csv_rows).append(edit out, ["b"])
  expect out == "{before}b\r\n"
}

test "a row may be appended to a byte order mark of the caller's own" {
  rows = Rows(each(csv_rows, tsv_rows))
  row: List<Text> = [each("a", "{bom}a"), "b"]
  var out: Text = bom
  rows.append(edit out, row)
  expect rows.read(out) == [row]
}

test "a byte order mark that isn't skipped is a row, and gets its ending" {
  (table, before) = each(
    (RowTable { ..csv_rows, skips_byte_order_mark: false }, bom.repeat(1)),
    (csv_rows, bom.repeat(2)),
  )
  var out = copy before
  Rows(table).append(edit out, ["b"])
  expect out == "{before}\r\nb\r\n"
}

test "a failed append leaves the text as it was" {
  rows = Rows(shell_rows)
  var out = "keep"
  expect rows.append(edit out, ["x", "a\u{0}"]) fails Unwritable {
    row: 0,
    reason: :ruled_out(1, Unencodable { at: 1, reason: :forbidden_char('\u{0}') }),
  }

  expect rows.append(edit out, []) fails Unwritable { row: 0, reason: :no_fields }
  expect out == "keep"
}

test "a failed append adds no ending" {
  var out = "a"
  expect Rows(csv_rows).append(edit out, []) fails Unwritable { row: 0, reason: :no_fields }
  expect out == "a"
}

test "a failed append writes no byte order mark" {
  var out = ""
  fields = EscapeTable { ..tsv_rows.fields, forbidden_texts: ["b"] }
  expect Rows(RowTable { ..tsv_rows, fields }).append(edit out, [bom, "b"]) fails _
  expect out == ""
}

test "appending doesn't mend a malformed text" {
  csv = Rows(csv_rows)
  var out = "\"a\n"
  csv.append(edit out, ["b"])
  expect out == "\"a\nb\r\n"
  expect csv.read(out) fails RowFault { at: 6, reason: :not_closed, row: 0, field: 0 }
}

test "appending to TSV makes a last CR into an ending" {
  tsv = Rows(tsv_rows)
  var out = "a\r"
  expect tsv.read(out) fails RowFault { at: 1, reason: :unescaped('\r'), row: 0, field: 0 }
  tsv.append(edit out, ["b"])
  expect out == "a\r\nb\n"
  expect tsv.read(out) == [["a"], ["b"]]
}

test "appending to CSV leaves a last CR as a fault" {
  csv = Rows(csv_rows)
  var out = "a\r"
  csv.append(edit out, ["b"])
  expect out == "a\r\r\nb\r\n"
  expect csv.read(out) fails RowFault { at: 1, reason: :unquoted('\r'), row: 0, field: 0 }
}

test "appending doesn't notice an escape or a closing delimiter that ends like an ending" {
  (fields, before) = each(
    (
      EscapeTable { ..tsv_rows.fields, aliases: [Escape { char: '\n', spelling: "\\\n" }] },
      "a\\\n",
    ),
    (EscapeTable { ..presets.csv, close: "\"\n" }, "\"a\"\n"),
  )
  format = Rows(RowTable { ..tsv_rows, fields })
  expect format.read(before).size == 1
  var out: Text = before
  format.append(edit out, ["b"])
  expect out == before + format.write([["b"]])
}

test "with a preset, any text that reads as rows then reads as those and the appended one" {
  table = each(csv_rows, tsv_rows, spreadsheet_tsv_rows)
  format = Rows(table)
  samples: List<List<Text>> = [["n"], [""], ["", ""], [bom], ["\"\r", "\n"]]
  for text in joinings(5, [bom, "n", `"`, `\`, "{table.separator}", "\r", "\n"]) {
    rows = format.read(text) catch _ { continue }
    for row in samples {
      var out = copy text
      format.append(edit out, row)
      expect format.read(out) == rows + [row]
    }
  }
}
