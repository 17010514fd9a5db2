// A row that's appended is a row of its own, even if the text's last ending was missing.

import quoting { Rows }
import quoting/presets { csv_rows, tsv_rows }
import ./helpers { joinings, mark }

test "a row begins after the ending that the text lacked" {
  csv = Rows(csv_rows)
  var out = "id,name\r\n12,Ann"
  csv.append(edit out, ["13", "Bob"])
  expect csv.read(out) == [["id", "name"], ["12", "Ann"], ["13", "Bob"]]
  expect out == "id,name\r\n12,Ann\r\n13,Bob\r\n"
  expect csv.read_at(out, 17) is some((row, 25)) and row == ["13", "Bob"]
}

test "a quoted field doesn't run into the quotation before it" {
  var out: Text = `"a"`
  Rows(csv_rows).append(edit out, ["b,c"])
  expect out == "\"a\"\r\n\"b,c\"\r\n"
}

test "an empty last field stays empty" {
  var out = "a\t"
  Rows(tsv_rows).append(edit out, ["c"])
  expect out == "a\t\nc\n"
}

test "with a preset, any text that reads as rows then reads as those and the appended one" {
  table = each(csv_rows, tsv_rows)
  format = Rows(table)
  samples: List<List<Text>> = [["n"], [""], ["", ""], [mark], ["\"\r", "\n"]]
  for text in joinings(5, [mark, "n", `"`, `\`, "{table.separator}", "\r", "\n"]) {
    rows = format.read(text) catch _ { continue }
    for row in samples {
      var out = copy text
      format.append(edit out, row)
      expect format.read(out) == rows + [row]
    }
  }
}
