import quoting { CharRange, EscapeTable, RowTable, Rows, Unencodable, Unwritable }
import quoting/presets { csv, csv_rows, spreadsheet_tsv_rows, tsv_rows }
import ./helpers { piped_rows, shell_rows }

test "CSV has quotes only where they're needed" {
  expect Rows(csv_rows).write([["id", "name"], ["12", "Smith, J"], [`12" vinyl`, ""], [""]])
    == "id,name\r\n12,\"Smith, J\"\r\n\"12\"\" vinyl\",\r\n\"\"\r\n"
  expect Rows(csv_rows).write([["a\rb", "a\nb", " é "], ["", ""]])
    == "\"a\rb\",\"a\nb\", é \r\n,\r\n"
}

test "no rows are written as the empty text" {
  expect Rows(each(csv_rows, tsv_rows)).write([]) == ""
}

test "with quoting always, every field has quotes" {
  expect Rows(RowTable { ..csv_rows, quoting: :always }).write([["12", ""]]) == "\"12\",\"\"\r\n"
  expect Rows(shell_rows).write([["echo", "it's"]]) == `'echo' 'it'\''s'` + "\n"
}

test "a shell is given nothing to expand or drop, though bare words are still read" {
  rows = Rows(shell_rows)
  expect rows.write([["echo", "$((6*7))", "", "b"]]) == "'echo' '$((6*7))' '' 'b'\n"
  expect rows.read("echo 'a b'") == [["echo", "a b"]]
}

test "it's the table's own separator that needs quotes" {
  expect Rows(RowTable { ..csv_rows, separator: ';' }).write([["1,5", "a;b"]]) == "1,5;\"a;b\"\r\n"
}

test "any character of any ending, what's escaped, and the opening's first character need quotes" {
  fields = EscapeTable { ..presets.json, open: `«"` }
  rows = Rows(RowTable { ..csv_rows, fields, other_endings: ["<é>"] })
  expect rows.write([["é", "a«", "\u{1}", `\`, "è/"]]) == `«"é",«"a«",«"\u0001",«"\\",è/` + "\r\n"
}

test "with no delimiters, fields are escaped, whichever the quoting" {
  tsv = Rows(each(tsv_rows, RowTable { ..tsv_rows, quoting: :when_needed }))
  expect tsv.write([["a\tb", `C:\x`], [""]]) == `a\tb` + "\t" + `C:\\x` + "\n\n"
  expect tsv.write([["\r\n", `"`]]) == `\r\n` + "\t\"\n"
  expect Rows(piped_rows).write([["a|b", `c\`, "d"]]) == `a\|b|c\\|d` + "\n"
}

test "any rows come back, however they were written" (samples: List<List<Text>>) {
  rows = Rows(each(csv_rows, tsv_rows, spreadsheet_tsv_rows, piped_rows))
  var appended = "", written = List<List<Text>>()
  for row in samples {
    if row.is_empty() {
      expect rows.append(edit appended, row) fails _
    } else {
      rows.append(edit appended, row)
      written.push(row)
    }
  }

  expect rows.write(written) == appended
  expect rows.read(appended) == written
}

const nul_at_1 = Unencodable { at: 1, reason: :forbidden_char('\u{0}') }

test "writing fails at a field that's ruled out, bare or not" {
  fields = EscapeTable { ..presets.shell, must_be_quoted: false }
  rows = Rows(each(shell_rows, RowTable { ..shell_rows, fields, quoting: :when_needed }))
  expect rows.write([["ok"], ["x", "a\u{0}"]]) fails Unwritable {
    row: 1,
    reason: :ruled_out(1, why),
  } and why == nul_at_1
}

test "writing fails at a row with no fields" {
  expect Rows(shell_rows).write([["ok"], []]) fails Unwritable { row: 1, reason: :no_fields }
}

test "writing fails at the first row with no fields, or field that's ruled out" {
  rows = Rows(shell_rows)
  expect rows.write([[], ["\u{0}"]]) fails Unwritable { row: 0, reason: :no_fields }
  expect rows.write([["a\u{0}\u{0}", "\u{0}"], []]) fails Unwritable {
    row: 0,
    reason: :ruled_out(0, why),
  } and why == nul_at_1
}

test "a field can be ruled out as a whole" {
  path = Rows(RowTable { fields: presets.url_segment, separator: '/', ending: "\n" })
  expect path.write([["users", each("", ".."), "profile"]]) fails Unwritable {
    row: 0,
    reason: :ruled_out(1, Unencodable { at: 0, reason: :forbidden_text }),
  }
}

test "what's forbidden in a field may still be structural" {
  fields = EscapeTable { ..csv, forbidden_chars: [CharRange { first: '\n', last: ',' }] }
  expect Rows(RowTable { ..csv_rows, fields }).write([["a", "b"]]) == "a,b\r\n"
}
