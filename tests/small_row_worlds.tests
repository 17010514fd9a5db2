// Every small table for rows has to agree with the slow model, on every short text over a tiny
// alphabet.

import quoting { EscapeTable, Escaper, Quoting, RowFault, RowTable, Rows }
import quoting/presets
import ./helpers { Reading, bom, joinings, piped_rows, real_read }
import ./row_model { model_accepts, model_lead_in, model_line, model_read, model_write }
import ./row_samples { alphabet, small_row_tables, tables_for_bom }

fn read_one_by_one(rows: Rows, input: Str) -> Reading {
  var found = List<List<Text>>(), at: Size = 0
  loop {
    next = rows.read_at(input, at) catch fault {
      return :fault(RowFault { ..fault, row: found.size + fault.row })
    }

    (row, end) = next else return :rows(found)
    found.push(row)
    at = end
  }
}

test "every small table for rows is refused just if the model refuses it" {
  for table in small_row_tables() {
    if model_accepts(table) { expect Rows(table) succeeds } else { expect Rows(table) fails _ }
  }

  // The tests below would pass if there were none of some kind.
  accepted = small_row_tables().filter(model_accepts)
  expect accepted.size == 165
  for has_delimiters in [true, false] {
    kind = accepted.filter(table => (table.fields.open != "") == has_delimiters)
    expect kind.any(table => table.fields.numeric is not none)
    expect kind.any(table => table.other_endings.size > 0 and table.ending.char_count() > 1)
  }
}

test "every small table whose fields must be quoted is refused just if the model refuses it" {
  kind = each(Quoting.all)
  for usual in small_row_tables() {
    fields = EscapeTable { ..usual.fields, must_be_quoted: true }
    table = RowTable { ..usual, fields, quoting: kind }
    if model_accepts(table) { expect Rows(table) succeeds } else { expect Rows(table) fails _ }
  }
}

test "every small table writes rows as the model does, and they read back" {
  texts = joinings(2, alphabet)
  var samples: List<List<Text>> = texts.map(text => [text])
  for text in texts { samples.extend([[text, ""], ["", text], [text, text, "b"]]) }
  for safe in small_row_tables().filter(model_accepts) {
    for table in [safe, RowTable { ..safe, quoting: :always }] {
      rows = Rows(table)
      written = rows.write(samples)
      expect written == model_write(table, samples)
      expect rows.read(written) == samples
    }
  }
}

test "every small table reads what the model does, and finds its faults" {
  inputs = joinings(4, alphabet)
  for table in small_row_tables().filter(model_accepts) {
    rows = Rows(table)
    for input in inputs {
      expected = model_read(table, input)
      expect real_read(rows, input) == expected
      expect read_one_by_one(rows, input) == expected
    }
  }
}

test "the presets for rows read what the model does, on longer inputs" {
  (table, parts) = each(
    (presets.csv_rows, ["é", `"`, ",", "\r", "\n"]),
    (presets.tsv_rows, ["t", `\`, "\t", "\r", "\n"]),
    (presets.spreadsheet_tsv_rows, [`\`, `"`, "\t", "\r", "\n"]),
    (piped_rows, ["n", `\`, "|", "é", "\n"]),
  )
  rows = Rows(table)
  for input in joinings(6, parts) { expect real_read(rows, input) == model_read(table, input) }
}

test "with U+FEFF in any role, a table is refused, writes and reads as the model does" {
  expect tables_for_bom().count(model_accepts) == 18
  for table in tables_for_bom() {
    if not model_accepts(table) {
      expect Rows(table) fails _
      continue
    }

    rows = Rows(table)
    for input in joinings(4, [bom, "a", `"`, `\`, "|", "\n"]) {
      expected = model_read(table, input)
      expect real_read(rows, input) == expected
      expect read_one_by_one(rows, input) == expected
    }

    for text in joinings(2, [bom, "a", "|"]) {
      for row in [List.filled(1, text), List.filled(2, text)] {
        var appended = ""
        for _ in 0..2 { rows.append(edit appended, row) }
        expect appended == model_write(table, [row, row])
        expect rows.write([row, row]) == appended
        expect rows.read(appended) == [row, row]
      }
    }
  }
}

test "every small table appends to any text as the model does, and the row reads back" {
  (tables, texts) = each(
    (small_row_tables(), joinings(3, alphabet)),
    (tables_for_bom(), joinings(3, [bom, "a", `"`, `\`, "|", "\n"])),
  )
  samples: List<List<Text>> = [[""], [bom], ["aé", "b"]]
  for table in tables.filter(model_accepts) {
    rows = Rows(table)
    for row in samples {
      line = model_line(table, Escaper(table.fields), row, false)
      for text in texts {
        lead_in = model_lead_in(table, text)
        var out = copy text
        rows.append(edit out, row)
        expect out == if text == "" { model_write(table, [row]) } else { lead_in + line }
        expect rows.read_at(out, lead_in.size) is some((found, end))
          and found == row
          and end == out.size
      }
    }
  }
}
