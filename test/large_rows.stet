// Runs large, awkward rows and malformed inputs through the built package.

import quoting { Reason, RowFault, RowTable, Rows }
import quoting/presets
import ./timing { fails_with, repeated, size, timed }

const bom = "\u{feff}"  // The byte order mark.

// Appending or reading one row mustn't cost anything for those around it, nor may a failed append.
fn round_trips_row_by_row(format: Rows, rows: [List<Text>]) -> Bool {
  var text = "", at: Size = 0
  for row in rows {
    format.append(edit text, row)
    format.append(edit text, []) catch _ { continue }
    return false
  }

  for row in rows {
    (found, next) = format.read_at(text, at) else return false
    if found != row { return false }
    at = next
  }

  format.read_at(text, at) is none
}

// Nor may finding that the last ending is missing.
fn appends_after_missing_endings(format: Rows) -> Bool {
  var text = "", count = 0
  while text.size < size {
    text.add("a")
    format.append(edit text, ["b"])
    count += 2
  }

  format.read(text).size == count
}

fn round_trips(name: Str, format: Rows, rows: [List<Text>]) -> Bool {
  timed(name, () => (format.read(format.write(rows)) == rows) catch _ { false })
    and timed("{name}, row by row", () => round_trips_row_by_row(format, rows) catch _ { false })
}

fn awkward_rows_pass(name: Str, format: Rows) -> Bool {
  prose: List<Text> = ["12", "The café's sign", "said \"closed\",\tso\r\n", `C:\x`]
  results = [
    round_trips("{name}, prose", format, List.filled(size / 50, prose)),
    round_trips("{name}, empty rows", format, List.filled(size / 4, [""])),
    round_trips("{name}, rows of U+FEFF", format, List.filled(size / 8, [bom])),
    round_trips("{name}, one field of U+FEFF", format, [[repeated(bom)]]),
    round_trips("{name}, one row of many fields", format, [List.filled(size / 2, "a")]),
    round_trips("{name}, one plain field", format, [[repeated("é")]]),
    round_trips("{name}, one field of structure", format, [[repeated("\"\\,\t\r\n§")]]),
    timed("{name}, missing endings", () => appends_after_missing_endings(format) catch _ { false }),
  ]

  results.all(passed => passed)
}

// The fault has to be found between `before` and `after`.
fn rejects(
  name: Str,
  format: Rows,
  before: Str,
  after: Str,
  reason: Reason,
  row: Size = 0,
  field: Size = 0,
) -> Bool {
  input = before + after
  expected = RowFault { at: before.size, reason, row, field }
  fails_with(name, expected, () => format.read(input))
}

fn malformed_rows_pass() -> Bool {
  csv = Rows(presets.csv_rows)
  tsv = Rows(presets.tsv_rows)
  results = [
    rejects("CSV, never closed", csv, `"` + repeated("a,\"\"\n"), "", :not_closed),
    rejects("CSV, a late row", csv, repeated("a,b\n"), "\r", :unquoted('\r'), row: size / 4),
    rejects(
      "CSV, a late field",
      csv,
      repeated(`"a",`) + `""`,
      "b",
      :trailing_text,
      field: size / 4,
    ),
    rejects(
      "CSV, after U+FEFF",
      csv,
      bom + repeated("a,b\n"),
      "\r",
      :unquoted('\r'),
      row: size / 4,
    ),
    rejects("TSV, a late escape", tsv, repeated(`\t`), `\`, :bad_escape),
    rejects("TSV, endless CRs", tsv, "a", repeated("\r"), :unescaped('\r')),
  ]

  results.all(passed => passed)
}

fn main() -> u8 {
  results = [
    awkward_rows_pass("CSV", Rows(presets.csv_rows)),
    awkward_rows_pass("TSV", Rows(presets.tsv_rows)),
    awkward_rows_pass("spreadsheet TSV", Rows(presets.spreadsheet_tsv_rows)),
    awkward_rows_pass("shell", Rows(RowTable {
      fields: presets.shell,
      separator: ' ',
      ending: "\n",
    })),

    // A structural character that isn't ASCII takes the slower search.
    awkward_rows_pass("wide CSV", Rows(RowTable { ..presets.csv_rows, separator: '§' })),
    malformed_rows_pass(),
  ]

  if results.all(passed => passed) { 0 } else { 1 }
}
