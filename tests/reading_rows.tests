import quoting { Escape, EscapeTable, RowFault, RowTable, Rows }
import quoting/presets { csv, csv_rows, spreadsheet_tsv_rows, tsv_rows }
import ./helpers { bom, piped_rows, shell_rows }

test "CSV reads back as it was written" {
  expect Rows(csv_rows).read("id,name\r\n12,\"Smith, J\"\r\n\"12\"\" vinyl\",\r\n\"\"\r\n")
    == [["id", "name"], ["12", "Smith, J"], [`12" vinyl`, ""], [""]]
}

test "both kinds of quoting read alike" {
  rows = Rows(each(csv_rows, RowTable { ..csv_rows, quoting: :always }))
  expect rows.read(each("12,", "\"12\",\"\"\r\n")) == [["12", ""]]
}

test "an empty line is one empty field, and the last ending may be missing" {
  expect Rows(csv_rows).read("a,\"b\nc\"\n\nd,") == [["a", "b\nc"], [""], ["d", ""]]
  expect Rows(each(csv_rows, tsv_rows)).read("\r\n\n") == [[""], [""]]
}

test "an empty input has no rows" {
  rows = Rows(each(csv_rows, tsv_rows))
  expect rows.read("") == []
  expect rows.read_at("", 0) is none
}

test "rows can be read one at a time" {
  rows = Rows(csv_rows)
  input = "a,\"b\nc\"\n\nd,"
  expect rows.read_at(input, 0) is some((first, 8)) and first == ["a", "b\nc"]
  expect rows.read_at(input, 8) is some((second, 9)) and second == [""]
  expect rows.read_at(input, 9) is some((third, 11)) and third == ["d", ""]
  expect rows.read_at(input, 11) is none
}

test "a row that's cut short is only a fault if what's left is malformed" {
  rows = Rows(csv_rows)
  expect rows.read_at(`1,"a""b"` + "\r\n", 0) is some((whole, 10)) and whole == ["1", `a"b`]
  expect rows.read_at(`1,"a"`, 0) is some((short, 5)) and short == ["1", "a"]
  expect rows.read_at(`1,"a""`, 0) fails RowFault { at: 6, reason: :not_closed, row: 0, field: 1 }
}

test "CSV with semicolons is misread with no fault, unless the table has that separator" {
  file = "{bom}name;price\r\ntea;1,50"
  expect Rows(csv_rows).read(file) == [["name;price"], ["tea;1", "50"]]
  expect Rows(RowTable { ..csv_rows, separator: ';' }).read(file)
    == [["name", "price"], ["tea", "1,50"]]
}

fn csv_fault(input: Str) -> RowFault? {
  _ = (Rows(csv_rows) catch _ { panic("the preset is refused") }).read(input) catch fault {
    return fault
  }

  none
}

test csv_fault {
  "é,b\nc,d\"e"        => RowFault { at: 8, reason: :unquoted('"'), row: 1, field: 1 }
  `"a"b`               => RowFault { at: 3, reason: :trailing_text, row: 0, field: 0 }
  "a\rb"               => RowFault { at: 1, reason: :unquoted('\r'), row: 0, field: 0 }
  "a,\"b\nc,d\n"       => RowFault { at: 9, reason: :not_closed, row: 0, field: 1 }
  "a\r"                => RowFault { at: 1, reason: :unquoted('\r'), row: 0, field: 0 }
  "\"a\"\r"            => RowFault { at: 3, reason: :trailing_text, row: 0, field: 0 }
  "\"\n\"\n\n,, \"a\"" => RowFault { at: 8, reason: :unquoted('"'), row: 2, field: 2 }
}

test "one row's fault has its place in the whole input, and is in row 0" {
  rows = Rows(csv_rows)
  input = "é,b\nc,d\"e"
  expect rows.read_at(input, 0) is some((_, 5))
  expect rows.read_at(input, 5) fails RowFault { at: 8, reason: :unquoted('"'), row: 0, field: 1 }
}

test "a field that begins as the opening delimiter does is a quotation, with its faults" {
  rows = Rows(RowTable { ..csv_rows, fields: EscapeTable { ..presets.json, open: `r"` } })
  expect rows.read(`r"\u0041",b`) == [["A", "b"]]
  expect rows.read("a,rb") fails RowFault { at: 3, reason: :not_opened, row: 0, field: 1 }
  expect rows.read(`r"\q"`) fails RowFault { at: 2, reason: :bad_escape, row: 0, field: 0 }
  expect rows.read("r\"\n\"") fails RowFault { at: 2, reason: :unescaped('\n'), row: 0, field: 0 }
  expect rows.read("bar") fails RowFault { at: 2, reason: :unquoted('r'), row: 0, field: 0 }
  expect rows.read(`a\n`) fails RowFault { at: 1, reason: :unquoted('\\'), row: 0, field: 0 }
}

test "TSV is decoded up to a tab or an ending" {
  tsv = Rows(tsv_rows)
  expect tsv.read(`a\tb` + "\t" + `C:\\x` + "\n\n") == [["a\tb", `C:\x`], [""]]
  expect tsv.read("a\r\nb") == [["a"], ["b"]]
  expect tsv.read("a\tb\\q") fails RowFault { at: 3, reason: :bad_escape, row: 0, field: 1 }
  expect tsv.read("a\\\tb") fails RowFault { at: 1, reason: :bad_escape, row: 0, field: 0 }
  expect tsv.read("\na\rb") fails RowFault { at: 2, reason: :unescaped('\r'), row: 1, field: 0 }
}

test "a spreadsheet's backslashes and quoted lines come back whole" {
  sheet = Rows(spreadsheet_tsv_rows)
  file = `C:\temp\new` + "\t\"a\nb\"\t1,5\r\n"
  expect sheet.read(bom + file) == [[`C:\temp\new`, "a\nb", "1,5"]]
  expect sheet.write([[`C:\temp\new`, "a\nb", "1,5"]]) == file
}

test "the TSV preset doesn't guess that a file is a spreadsheet's" {
  expect Rows(tsv_rows).read(`C:\temp\new`) == [["C:\temp\new"]]
}

test "a separator inside an escape doesn't end the field" {
  expect Rows(piped_rows).read(`a\|b|c\\|d` + "\n") == [["a|b", `c\`, "d"]]
}

test "a character's numbers don't reach across a separator" {
  query = Rows(RowTable { fields: presets.url_component, separator: '=', ending: "&" })
  expect query.read("q=%C3%A9&%3D") == [["q", "é"], ["="]]
  expect query.read("q&%C3=%A9") fails RowFault {
    at: 2,
    reason: :not_a_character,
    row: 1,
    field: 0,
  }
}

test "a separator may share its first byte with what would continue an escape" {
  fields = EscapeTable { ..csv, aliases: [Escape { char: 'e', spelling: `"é` }] }
  rows = Rows(RowTable { fields, separator: 'è', ending: "ê" })
  expect rows.write([["é", "è"]]) == `"é"è"è"ê`
  expect rows.read(`"é"è"è"ê`) == [["é", "è"]]
}

test "reading takes no notice of what's forbidden" {
  expect Rows(shell_rows).read("'it'\\''s' \u{0}") == [["it's", "\u{0}"]]
}
