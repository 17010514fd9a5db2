// Makes an Escaper from a table, or refuses the table.

part of escaper

pub fn Escaper.new(table: EscapeTable) -> Escaper fails Refusal {
  claim never panics except ["deep recursion"]
  claim terminates
  claim if succeeds { result.is_from(table) }
  claim if fails Refusal(refusal) { is_flaw_of_escaper(table, refusal) }
  claim if succeeds {
    every refusal: Refusal { not is_flaw_of_escaper(table, refusal) }
  }

  written = spelling_of_each(table.escapes)
  escaped = CharSet(written.keys(), table.numeric?.ranges else [])
  prove every char: Char { escaped.has(char) == is_escaped(table, char) }
  readable = table.escapes + table.aliases
  spellings = Spellings(readable)
  if char_at(table.close, 0) is some(first) and not escaped.has(first) {
    fail :unescapable_delimiter(first)
  }

  var leads = Set<Char>()
  for index, escape in readable {
    invariant every done in readable[..index] { escaped.is_at(done.spelling, 0) }
    invariant every char: Char {
      leads.has(char) == any done in readable[..index] { char_in(done.spelling, 0) == char }
    }

    leads.add(escaped_lead(escape.spelling, escaped))
  }

  if spellings.read(table.close, 0) is some((_, end)) {
    fail :hidden_delimiter(table.close.first_bytes(end))
  }

  prove every escape in readable { not table.close.starts_with(escape.spelling) }

  numeric = table.numeric.map(form => Numeric(form))
  if numeric is some(form) {
    leads.add(escaped_lead(form.numerals.prefix, escaped))
    keep_apart(form, readable, table.close)
  }

  forbidden = Forbidden(table.forbidden_texts, table.forbidden_chars)
  Escaper {
    open: table.open,
    close: table.close,
    escaped,
    written,
    spellings,
    numeric,
    leads,
    forbidden,
  }
}

// Refuses anything that could be taken for a number, or that a number could be taken for, unless
// it's a spelling that means the same either way.
fn keep_apart(numeric: Numeric, escapes: [Escape], close: Str) fails Refusal {
  claim if fails Refusal(refusal) {
    match refusal {
      :hidden_delimiter(prefix) =>
        prefix == numeric.numerals.prefix and numeric.numerals.begins_at(close, 0)
      :ambiguous_with_number(spelling) => any escape in escapes {
        escape.spelling == spelling and not has_one_reading(escape, numeric)
      }
      else => false
    }
  }

  claim if succeeds { not numeric.numerals.begins_at(close, 0) }
  claim if succeeds {
    every escape in escapes { has_one_reading(escape, numeric) }
  }

  if numeric.numerals.begins_at(close, 0) { fail :hidden_delimiter(numeric.numerals.prefix) }
  for escape in escapes {
    if not has_one_reading(escape, numeric) { fail :ambiguous_with_number(escape.spelling) }
  }
}

fn has_one_reading(escape: Escape, numeric: Numeric) -> Bool {
  claim result
    == (stands_apart(escape.spelling, numeric.numerals)
      or numeric.spells(escape.spelling, 0, escape.spelling.size, escape.char))

  if stands_apart(escape.spelling, numeric.numerals) { return true }
  (char, end) = numeric.read(escape.spelling, 0) catch _ { return false }
  char == escape.char and end == escape.spelling.size
}

fn stands_apart(spelling: [u8], numerals: Numerals) -> Bool {
  not numerals.prefix.bytes.starts_with(spelling) and not numerals.begins_at(spelling, 0)
}

fn spelling_of_each(escapes: [Escape]) -> Map<Char, Text> fails Refusal {
  claim if fails Refusal(refusal) {
    refusal is :spelled_twice(char) and is_spelled_twice(escapes, char)
  }

  claim if succeeds {
    every escape in escapes {
      result.get(escape.char) is some(spelling) and spelling == escape.spelling
    }
  }

  claim if succeeds {
    every char, spelling in result {
      any escape in escapes { escape.char == char and escape.spelling == spelling }
    }
  }

  var written = Map<Char, Text>()
  for escape in escapes {
    if written.get(escape.char) is some(other) and other != escape.spelling {
      fail :spelled_twice(escape.char)
    }

    written[escape.char] = escape.spelling
  }

  written
}

// Returns the character that an escape begins with. Unless that's escaped, content could imitate
// the escape.
fn escaped_lead(escape: Str, escaped: CharSet) -> Char fails Refusal {
  claim succeeds == escaped.is_at(escape, 0)
  claim if succeeds { char_in(escape, 0) == result }
  claim if fails Refusal(refusal) { refusal is :imitable_escape(named) and named == escape }

  if char_at(escape, 0) is some(lead) and escaped.has(lead) { return lead }
  fail :imitable_escape(escape)
}
