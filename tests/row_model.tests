// A slow checker, writer and reader of rows, which work straight from a table. Every small table
// over a tiny alphabet has to agree with them.

import quoting {
  CharRange, Escape, EscapeTable, Escaper, Fault, NumericEscape, Quoting, RowFault, RowTable, Rows,
}
import quoting/presets
import ./escape_model { first_pieces, has_first_digit, is_escaped, reason_for }
import ./helpers { bom, joinings, piped_rows }

fn endings_of(table: RowTable) -> List<Text> { [table.ending] + table.other_endings }

fn structural_chars(table: RowTable) -> List<Char> {
  "{table.separator}{endings_of(table).join("")}".char_list()
}

fn starts_an_escape(fields: EscapeTable, text: Str) -> Bool {
  (fields.escapes + fields.aliases).any(row => row.spelling.starts_with(text))
    or fields.numeric is some(form) and form.prefix.starts_with(text)
    or has_first_digit(fields, text)
}

// The escape table is taken to be a good one.
fn model_accepts(table: RowTable) -> Bool {
  fields = table.fields
  endings = endings_of(table)
  if (fields.open == "") != (fields.close == "") { return false }
  if fields.must_be_quoted and table.quoting == :when_needed { return false }
  for ending in endings {
    if ending == "" or ending.contains("{table.separator}") { return false }
    if endings.any(other => other.size > ending.size and other.starts_with(ending)) { return false }
  }

  if fields.open == "" {
    return structural_chars(table)
      .all(char => is_escaped(fields, char) and not starts_an_escape(fields, "{char}"))
  }

  followers = endings.map(ending => ending.char_list()[0]) + [table.separator]
  not structural_chars(table).any(char => fields.open.starts_with("{char}"))
    and not followers.any(char => starts_an_escape(fields, "{fields.close}{char}"))
}

fn needs_quotes(table: RowTable, char: Char) -> Bool {
  structural_chars(table).has(char)
    or is_escaped(table.fields, char)
    or table.fields.open.starts_with("{char}")
}

fn model_line(table: RowTable, escaper: Escaper, row: [Text], is_first: Bool) -> Text {
  may_be_bare = table.fields.open != "" and table.quoting == :when_needed and row != [""]
  var written = row.map(field => {
    is_bare = may_be_bare and not field.char_list().any(char => needs_quotes(table, char))
    if is_bare { field } else { escaper.encode(field) }
  })

  if is_first and is_skipped(table, row[0]) { written[0] = escaper.encode(row[0]) }
  written.join("{table.separator}") + table.ending
}

fn model_write(table: RowTable, rows: [List<Text>]) -> Text {
  escaper = Escaper(table.fields)
  var text = ""
  for row in rows { text.add(model_line(table, escaper, row, text == "")) }
  if is_skipped(table, text) { bom + text } else { text }
}

// All that comes before a row that's appended to this text.
fn model_lead_in(table: RowTable, text: Str) -> Text {
  if text == "" or text == bom and table.skips_byte_order_mark { return text }
  if endings_of(table).any(ending => text.ends_with(ending)) { text } else { text + table.ending }
}

// The text begins with a byte order mark that the table skips.
fn is_skipped(table: RowTable, text: Str) -> Bool {
  table.skips_byte_order_mark and text.starts_with(bom)
}

fn is_field_end(table: RowTable, rest: Str) -> Bool {
  rest == ""
    or rest.starts_with("{table.separator}")
    or endings_of(table).any(ending => rest.starts_with(ending))
}

// Takes a character or an escape at a time, until the field ends.
fn model_field(table: RowTable, input: Str, edit at: Int) -> Text fails Fault {
  fields = table.fields
  is_quoted = fields.open != "" and input[at..].starts_with("{fields.open.char_list()[0]}")
  if is_quoted { return model_quotation(table, input, edit at) }

  var text = ""
  while not is_field_end(table, input[at..]) {
    char = input[at..].char_list()[0]
    if fields.open != "" and needs_quotes(table, char) {
      fail Fault { at, reason: :unquoted(char) }
    }

    piece = first_pieces(fields, input[at..]).first()
      else fail Fault { at, reason: reason_for(fields, input[at..]) }

    text.push_char(piece.char)
    at += piece.size
  }

  text
}

fn model_quotation(table: RowTable, input: Str, edit at: Int) -> Text fails Fault {
  fields = table.fields
  for char in fields.open.chars {
    if not input[at..].starts_with("{char}") { fail Fault { at, reason: :not_opened } }
    at += char.utf8_size()
  }

  var text = ""
  while first_pieces(fields, input[at..]).first() is some(piece) {
    text.push_char(piece.char)
    at += piece.size
  }

  if not input[at..].starts_with(fields.close) or has_first_digit(fields, input[at..]) {
    fail Fault { at, reason: reason_for(fields, input[at..]) }
  }

  at += fields.close.size
  if not is_field_end(table, input[at..]) { fail Fault { at, reason: :trailing_text } }
  text
}

type Reading = rows(List<List<Text>>) | fault(RowFault)

fn model_read(table: RowTable, input: Str) -> Reading {
  var rows = List<List<Text>>(), row = List<Text>(), at = 0
  if is_skipped(table, input) { at = 3 }
  while at < input.size or not row.is_empty() {
    field = model_field(table, input, edit at) catch fault {
      return :fault(RowFault {
        at: fault.at,
        reason: fault.reason,
        row: rows.size,
        field: row.size,
      })
    }

    row.push(field)
    if input[at..].starts_with("{table.separator}") {
      at += table.separator.utf8_size()
    } else {
      at += endings_of(table).first_where(ending => input[at..].starts_with(ending))?.size else 0
      rows.push(replace(edit row, []))
    }
  }

  :rows(rows)
}

fn real_read(rows: Rows, input: Str) -> Reading {
  Reading.rows(rows.read(input)) catch fault { Reading.fault(fault) }
}

fn read_one_by_one(rows: Rows, input: Str) -> Reading {
  var found = List<List<Text>>(), at: Size = 0
  loop {
    next = rows.read_at(input, at) catch fault {
      return :fault(RowFault { ..fault, row: found.size + fault.row })
    }

    (row, end) = next else return :rows(found)
    found.push(row)
    at = end
  }
}

// Two of these begin with the same byte, and one is a digit.
const alphabet: [Str] = ["a", "é", "è", "1"]

fn small_field_tables() -> List<EscapeTable> {
  ranges: List<CharRange> = [CharRange { first: '1', last: 'a' }]
  numbers = NumericEscape { ranges, prefix: "a", digits: :octal, width: 3 }
  rests: List<EscapeTable> = [
    EscapeTable { escapes: [Escape { char: 'a', spelling: "aa" }] },
    EscapeTable {
      escapes: [Escape { char: 'a', spelling: "aé" }, Escape { char: 'é', spelling: "a1" }],
    },
    EscapeTable {
      escapes: [
        Escape { char: 'a', spelling: "aa" },
        Escape { char: 'é', spelling: "aé" },
        Escape { char: 'è', spelling: "aèé" },
        Escape { char: '1', spelling: "a1" },
      ],
    },
    EscapeTable { numeric: numbers, escapes: [Escape { char: 'é', spelling: "aé" }] },
  ]

  var tables = List<EscapeTable>()
  for rest in rests {
    for (open, close) in [("", ""), ("a", ""), ("", "a"), ("a", "a"), ("é1", "a"), ("1", "é")] {
      tables.push(EscapeTable { ..rest, open, close })
    }
  }

  tables.filter(table => (Escaper(table).encode("") == table.open + table.close) catch _ { false })
}

fn small_row_tables() -> List<RowTable> {
  var tables = List<RowTable>()
  for fields in small_field_tables() {
    for separator in alphabet.join("").chars {
      for ending in joinings(2, alphabet) {
        table = RowTable { fields, separator, ending, quoting: :when_needed }
        tables.push(table)
        for other in ["è", "1é"] { tables.push(RowTable { ..table, other_endings: [other] }) }
      }
    }
  }

  tables
}

test "every small table for rows is refused just if the model refuses it" {
  for table in small_row_tables() {
    if model_accepts(table) { expect Rows(table) succeeds } else { expect Rows(table) fails _ }
  }

  // The tests below would pass if there were none of some kind.
  accepted = small_row_tables().filter(model_accepts)
  expect accepted.size == 165
  for has_delimiters in [true, false] {
    kind = accepted.filter(table => (table.fields.open != "") == has_delimiters)
    expect kind.any(table => table.fields.numeric is not none)
    expect kind.any(table => table.other_endings.size > 0 and table.ending.char_count() > 1)
  }
}

test "so it is if its texts must be quoted" {
  kind = each(Quoting.all)
  for usual in small_row_tables() {
    fields = EscapeTable { ..usual.fields, must_be_quoted: true }
    table = RowTable { ..usual, fields, quoting: kind }
    if model_accepts(table) { expect Rows(table) succeeds } else { expect Rows(table) fails _ }
  }
}

test "every small table writes rows as the model does, and they read back" {
  texts = joinings(2, alphabet)
  var samples: List<List<Text>> = texts.map(text => [text])
  for text in texts { samples.extend([[text, ""], ["", text], [text, text, "b"]]) }
  for safe in small_row_tables().filter(model_accepts) {
    for table in [safe, RowTable { ..safe, quoting: :always }] {
      rows = Rows(table)
      written = rows.write(samples)
      expect written == model_write(table, samples)
      expect rows.read(written) == samples
    }
  }
}

test "every small table reads what the model does, and finds its faults" {
  inputs = joinings(4, alphabet)
  for table in small_row_tables().filter(model_accepts) {
    rows = Rows(table)
    for input in inputs {
      expected = model_read(table, input)
      expect real_read(rows, input) == expected
      expect read_one_by_one(rows, input) == expected
    }
  }
}

test "the presets read what the model does, on longer inputs" {
  (table, parts) = each(
    (presets.csv_rows, ["é", `"`, ",", "\r", "\n"]),
    (presets.tsv_rows, ["t", `\`, "\t", "\r", "\n"]),
    (presets.spreadsheet_tsv_rows, [`\`, `"`, "\t", "\r", "\n"]),
    (piped_rows, ["n", `\`, "|", "é", "\n"]),
  )
  rows = Rows(table)
  for input in joinings(6, parts) { expect real_read(rows, input) == model_read(table, input) }
}

// U+FEFF is ordinary in some of these, and in others it's escaped, structural or a delimiter.
fn tables_for_bom() -> List<RowTable> {
  escapes = piped_rows.fields.escapes + [Escape { char: '\u{feff}', spelling: `\a` }]
  led_by_bom: List<Escape> = [
    Escape { char: '\u{feff}', spelling: "{bom}{bom}" },
    Escape { char: '|', spelling: "{bom}a" },
    Escape { char: '\n', spelling: "{bom}|" },
  ]

  var tables = List<RowTable>()
  for fields in [
    presets.csv,
    EscapeTable { ..presets.csv, open: bom },
    piped_rows.fields,
    EscapeTable { escapes },
    EscapeTable { escapes: led_by_bom },
  ] {
    for (separator, ending) in [('|', "\n"), ('\u{feff}', "\n"), ('|', bom)] {
      table = RowTable { fields, separator, ending, quoting: :when_needed }
      tables.extend([table, RowTable { ..table, skips_byte_order_mark: true }])
    }
  }

  tables
}

test "with U+FEFF in any role, a table is refused, writes and reads as the model does" {
  expect tables_for_bom().count(model_accepts) == 18
  for table in tables_for_bom() {
    if not model_accepts(table) {
      expect Rows(table) fails _
      continue
    }

    rows = Rows(table)
    for input in joinings(4, [bom, "a", `"`, `\`, "|", "\n"]) {
      expected = model_read(table, input)
      expect real_read(rows, input) == expected
      expect read_one_by_one(rows, input) == expected
    }

    for text in joinings(2, [bom, "a", "|"]) {
      for row in [List.filled(1, text), List.filled(2, text)] {
        var appended = ""
        for _ in 0..2 { rows.append(edit appended, row) }
        expect appended == model_write(table, [row, row])
        expect rows.write([row, row]) == appended
        expect rows.read(appended) == [row, row]
      }
    }
  }
}

test "every small table appends to any text as the model does, and the row reads back" {
  (tables, texts) = each(
    (small_row_tables(), joinings(3, alphabet)),
    (tables_for_bom(), joinings(3, [bom, "a", `"`, `\`, "|", "\n"])),
  )
  samples: List<List<Text>> = [[""], [bom], ["aé", "b"]]
  for table in tables.filter(model_accepts) {
    rows = Rows(table)
    for row in samples {
      line = model_line(table, Escaper(table.fields), row, false)
      for text in texts {
        lead_in = model_lead_in(table, text)
        var out = copy text
        rows.append(edit out, row)
        expect out == if text == "" { model_write(table, [row]) } else { lead_in + line }
        expect rows.read_at(out, lead_in.size) is some((found, end))
          and found == row
          and end == out.size
      }
    }
  }
}

test "a file reads the same with the byte order mark, except that its fault is three bytes later" {
  (table, parts) = each(
    (presets.csv_rows, [bom, "é", `"`, ",", "\r", "\n"]),
    (presets.tsv_rows, [bom, "t", `\`, "\t", "\r", "\n"]),
    (presets.spreadsheet_tsv_rows, [bom, ",", `"`, "\t", "\r", "\n"]),
  )
  rows = Rows(table)
  for file in joinings(5, parts).filter(file => not file.starts_with(bom)) {
    expect real_read(rows, bom + file) == match real_read(rows, file) {
      :rows(found) => Reading.rows(found)
      :fault(fault) => Reading.fault(RowFault { ..fault, at: fault.at + 3 })
    }
  }
}

test "any rows come back, however they were written" (samples: List<List<Text>>) {
  rows = Rows(each(presets.csv_rows, presets.tsv_rows, presets.spreadsheet_tsv_rows, piped_rows))
  var appended = "", written = List<List<Text>>()
  for row in samples {
    if row.is_empty() {
      expect rows.append(edit appended, row) fails _
    } else {
      rows.append(edit appended, row)
      written.push(row)
    }
  }

  expect rows.write(written) == appended
  expect rows.read(appended) == written
}
