// Makes Rows from a table, or refuses the table.

part of rows

pub fn Rows.new(table: RowTable) -> Rows fails Refusal {
  claim never panics except ["deep recursion"]
  claim terminates
  claim if succeeds { result.is_from(table) }
  claim if fails Refusal(refusal) { is_flaw_of_rows(table, refusal) }
  claim if succeeds {
    every refusal: Refusal { not is_flaw_of_rows(table, refusal) }
  }

  escaper = Escaper(table.fields)
  check_structure(table, escaper)
  Rows {
    escaper,
    separator: table.separator,
    ending: table.ending,
    endings: table.endings(),
    quoting: table.quoting,
    skips_byte_order_mark: table.skips_byte_order_mark,
    opener: char_at(table.fields.open, 0),
    needs_quotes: chars_needing_quotes(table),
  }
}

fn RowTable.endings(self) -> List<Text> {
  claim result == endings_of(self)

  [@ending] + @other_endings
}

fn RowTable.structural_chars(self) -> List<Char> {
  claim every char: Char { result.has(char) == is_structural(self, char) }
  claim every char: Char {
    if follows_field(self, char) { result.has(char) }
  }

  var chars: List<Char> = [@separator]
  for ending in @endings() { chars.append(ending.char_list()) }
  chars
}

fn chars_needing_quotes(table: RowTable) -> CharSet {
  claim every char: Char { result.has(char) == needs_quotes(table, char) }
  claim every char: Char {
    if follows_field(table, char) { result.has(char) }
  }

  var chars = table.fields.escapes.map(escape => escape.char) + table.structural_chars()
  if char_at(table.fields.open, 0) is some(opener) { chars.push(opener) }
  CharSet(chars, table.fields.numeric?.ranges else [])
}

// Refuses a table whose fields could be mistaken for what's between them, or could lose quotes that
// their format needs.
fn check_structure(table: RowTable, escaper: Escaper) fails Refusal {
  proved require escaper.is_from(table.fields)
  claim if fails Refusal(refusal) { is_flaw_of_structure(table, refusal) }
  claim if succeeds {
    every refusal: Refusal { not is_flaw_of_structure(table, refusal) }
  }

  claim if succeeds { are_distinct(endings_of(table), table.separator) }
  claim if succeeds { escaper.open.is_empty() == escaper.close.is_empty() }
  claim if succeeds {
    every char: Char {
      if follows_field(table, char) { stops_field(escaper, char) }
    }
  }

  if table.fields.open.is_empty() != table.fields.close.is_empty() { fail :one_delimiter }
  check_endings(table.endings(), table.separator)

  structural = table.structural_chars()
  if char_at(table.fields.open, 0) is some(opener) {
    if structural.has(opener) { fail :structural_opening(opener) }
    for next in structural {
      if table.may_follow_field(next) and escaper.closing_runs_into(next) {
        fail :closing_runs_on(next)
      }
    }
  } else {
    for char in structural {
      if not escaper.escapes(char) { fail :unescaped_structural(char) }
      if escaper.begins_escape(char) { fail :structural_begins_escape(char) }
    }
  }

  if table.fields.must_be_quoted and table.quoting == :when_needed { fail :bare_fields }
}

fn RowTable.may_follow_field(self, char: Char) -> Bool {
  claim result == follows_field(self, char)

  char == @separator or @endings().any(ending => char_at(ending, 0) == char)
}

fn check_endings(endings: [Text], separator: Char) fails Refusal {
  claim if fails Refusal(refusal) { is_flaw_of_endings(endings, separator, refusal) }
  claim if succeeds {
    every refusal: Refusal { not is_flaw_of_endings(endings, separator, refusal) }
  }

  claim if succeeds { are_distinct(endings, separator) }

  for ending in endings {
    if ending.is_empty() { fail :empty_ending }
    if ending.char_list().has(separator) { fail :separator_in_ending(ending) }
    if endings.first_where(other => other != ending and other.starts_with(ending)) is some(longer) {
      fail :ambiguous_endings(ending, longer)
    }
  }
}
