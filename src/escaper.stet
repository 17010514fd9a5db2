// Derives an encoder and a decoder from a table of escapes.

part rules/escaper
part proofs/escaper
part proofs/faults
part proofs/moved_quotations
part proofs/extended_quotations

import ./char_set { CharRange, CharSet, char_at, char_in }
import ./fault { Fault, Reason, expect_end, is_wrong_opening, pass_opening }
import ./forbidden { Forbidden, Restriction, Unencodable }
import ./numerals { Numerals }
import ./numeric { Numeric, NumericEscape, bytes_of, number_begins, numbers_move, spelled_in_place }
import ./proofs/bytes { is_moved, part_moves, parts_appear }
import ./refusal { Refusal }
import ./rules/restrictions { comes_first, escaper_rules_out, is_carried, is_first_ruled_out }
import ./rules/tables {
  has_spelling, is_escaped, is_flaw_of_escaper, is_spelled_twice, leads_escape, starts_escape,
}
import ./spellings { Escape, Spellings }

// A quoting scheme, as plain data. Either delimiter may be empty, and a quotation with no closing
// delimiter runs to the end of the input.
pub data EscapeTable {
  open: Text = "",
  close: Text = "",
  // The characters that are escaped, each with its spelling.
  escapes: List<Escape> = [],
  // More spellings, which are read but never written, such as JSON's `\/`.
  aliases: List<Escape> = [],
  // More characters to escape, by number. Any character may be read in this form.
  numeric: NumericEscape? = none,
  // What the format can't carry, as whole texts and as characters. Only `encode_checked` looks.
  forbidden_texts: List<Text> = [],
  forbidden_chars: List<CharRange> = [],
  // Whether the format gives bare text another meaning, as a shell does. A table for rows of these
  // is then refused if it quotes only when needed. Nothing else looks.
  must_be_quoted: Bool = false,
}

// The encoder and decoder for a table that has been checked.
//
// Every escape, and the closing delimiter, begins with a character that's itself escaped. So the
// encoder never copies anything that could begin one, and both directions can pass over the text
// between escaped characters without looking at it further.
pub type Escaper {
  internal readonly open: Text,
  internal readonly close: Text,
  escaped: CharSet,
  written: Map<Char, Text>,
  spellings: Spellings,
  numeric: Numeric?,
  // The characters that escapes begin with, which only decide how a fault is described.
  leads: Set<Char>,
  forbidden: Forbidden,
}
  claim every char, spelling in @written { @spellings.meaning(spelling) == char }
  claim every char: Char {
    if @escaped.has(char) {
      @written.has(char) or @numeric is some(form) and form.can_write(char)
    }
  }
  claim every char: Char { @leads.has(char) == @is_lead(char) }
  claim @close.is_empty() or @escaped.is_at(@close, 0)
  claim every bytes: List<u8> {
    if @spellings.meaning(bytes) is not none {
      @escaped.is_at(bytes, 0) and not @close.bytes.starts_with(bytes)
    }
  }
  claim if @numeric is some(form) {
    @escaped.is_at(form.numerals.prefix, 0)
      and not form.numerals.begins_at(@close, 0)
      and every bytes: List<u8> {
        if @spellings.meaning(bytes) is some(char) {
          stands_apart(bytes, form.numerals) or form.spells(bytes, 0, bytes.size, char)
        }
      }
  }

pub fn Escaper.new(table: EscapeTable) -> Escaper fails Refusal {
  claim never panics except ["deep recursion"]
  claim terminates
  claim if succeeds { result.is_from(table) }
  claim if fails Refusal(refusal) { is_flaw_of_escaper(table, refusal) }
  claim if succeeds {
    every refusal: Refusal { not is_flaw_of_escaper(table, refusal) }
  }

  written = spelling_of_each(table.escapes)
  escaped = CharSet(written.keys(), table.numeric?.ranges else [])
  prove every char: Char { escaped.has(char) == is_escaped(table, char) }
  readable = table.escapes + table.aliases
  spellings = Spellings(readable)
  if char_at(table.close, 0) is some(first) and not escaped.has(first) {
    fail :unescapable_delimiter(first)
  }

  var leads = Set<Char>()
  for index, escape in readable {
    invariant every done in readable[..index] { escaped.is_at(done.spelling, 0) }
    invariant every char: Char {
      leads.has(char) == any done in readable[..index] { char_in(done.spelling, 0) == char }
    }

    leads.add(escaped_lead(escape.spelling, escaped))
  }

  if spellings.read(table.close, 0) is some((_, end)) {
    fail :hidden_delimiter(table.close.first_bytes(end))
  }

  prove every escape in readable { not table.close.starts_with(escape.spelling) }

  numeric = table.numeric.map(form => Numeric(form))
  if numeric is some(form) {
    leads.add(escaped_lead(form.numerals.prefix, escaped))
    keep_apart(form, readable, table.close)
  }

  forbidden = Forbidden(table.forbidden_texts, table.forbidden_chars)
  Escaper {
    open: table.open,
    close: table.close,
    escaped,
    written,
    spellings,
    numeric,
    leads,
    forbidden,
  }
}

// Refuses anything that could be taken for a number, or that a number could be taken for, unless
// it's a spelling that means the same either way.
fn keep_apart(numeric: Numeric, escapes: [Escape], close: Str) fails Refusal {
  claim if fails Refusal(refusal) {
    match refusal {
      :hidden_delimiter(prefix) =>
        prefix == numeric.numerals.prefix and numeric.numerals.begins_at(close, 0)
      :ambiguous_with_number(spelling) => any escape in escapes {
        escape.spelling == spelling and not has_one_reading(escape, numeric)
      }
      else => false
    }
  }

  claim if succeeds { not numeric.numerals.begins_at(close, 0) }
  claim if succeeds {
    every escape in escapes { has_one_reading(escape, numeric) }
  }

  if numeric.numerals.begins_at(close, 0) { fail :hidden_delimiter(numeric.numerals.prefix) }
  for escape in escapes {
    if not has_one_reading(escape, numeric) { fail :ambiguous_with_number(escape.spelling) }
  }
}

fn has_one_reading(escape: Escape, numeric: Numeric) -> Bool {
  claim result
    == (stands_apart(escape.spelling, numeric.numerals)
      or numeric.spells(escape.spelling, 0, escape.spelling.size, escape.char))

  if stands_apart(escape.spelling, numeric.numerals) { return true }
  (char, end) = numeric.read(escape.spelling, 0) catch _ { return false }
  char == escape.char and end == escape.spelling.size
}

fn stands_apart(spelling: [u8], numerals: Numerals) -> Bool {
  not numerals.prefix.bytes.starts_with(spelling) and not numerals.begins_at(spelling, 0)
}

fn spelling_of_each(escapes: [Escape]) -> Map<Char, Text> fails Refusal {
  claim if fails Refusal(refusal) {
    refusal is :spelled_twice(char) and is_spelled_twice(escapes, char)
  }

  claim if succeeds {
    every escape in escapes {
      result.get(escape.char) is some(spelling) and spelling == escape.spelling
    }
  }

  claim if succeeds {
    every char, spelling in result {
      any escape in escapes { escape.char == char and escape.spelling == spelling }
    }
  }

  var written = Map<Char, Text>()
  for escape in escapes {
    if written.get(escape.char) is some(other) and other != escape.spelling {
      fail :spelled_twice(escape.char)
    }

    written[escape.char] = escape.spelling
  }

  written
}

// Returns the character that an escape begins with. Unless that's escaped, content could imitate
// the escape.
fn escaped_lead(escape: Str, escaped: CharSet) -> Char fails Refusal {
  claim succeeds == escaped.is_at(escape, 0)
  claim if succeeds { char_in(escape, 0) == result }
  claim if fails Refusal(refusal) { refusal is :imitable_escape(named) and named == escape }

  if char_at(escape, 0) is some(lead) and escaped.has(lead) { return lead }
  fail :imitable_escape(escape)
}

// Returns the text, escaped and between the delimiters.
pub fn Escaper.encode(self, text: Str) -> Text {
  claim never panics except ["deep recursion"]
  claim terminates
  claim result == @encoding(text)

  var out = ""
  out.reserve(@open.size + text.size + @close.size)
  @encode_into(edit out, text)
  out
}

// Returns what `encode` does, or fails at the first place in the text that the table rules out.
pub fn Escaper.encode_checked(self, text: Str) -> Text fails Unencodable {
  claim never panics except ["deep recursion"]
  claim terminates
  claim if succeeds { result == @encoding(text) }
  claim every table: EscapeTable {
    if @is_from(table) and fails Unencodable(found) {
      escaper_rules_out(table, text, found.at, found.reason)
    }
  }

  claim every table: EscapeTable {
    every at: Size {
      every reason: Restriction {
        if @is_from(table) and escaper_rules_out(table, text, at, reason) {
          fails Unencodable(found) and comes_first(found, at, reason)
        }
      }
    }
  }

  if @forbidden.first_in(text) is some(found) { fail found }
  @encode(text)
}

// Appends what `encode` returns to `out`.
pub fn Escaper.encode_into(self, edit out: Text, text: Str) {
  claim never panics except ["deep recursion"]
  claim terminates
  claim out == old out + @encoding(text)

  out.add(@open)
  var at: Size = 0
  loop {
    decreases text.size - at
    invariant out + @body_from(text, at) == old out + @open + @body_from(text, 0)

    stop = @escaped.find_or_end(text, at)
    proof plain_run_is_copied(self, text, at, stop)
    out.add(text[at..stop])
    char = char_at(text, stop) else break
    @write_escape(edit out, char)
    at = stop + char.utf8_size()
  }

  out.add(@close)
}

fn Escaper.write_escape(self, edit out: Text, char: Char) {
  proved require @escaped.has(char)
  claim out == old out + @escape_of(char)

  if @written.get(char) is some(spelling) { return out.add(spelling) }
  numeric = @numeric else never  // An escaped character with no spelling is in a numeric range.
  numeric.write(edit out, char)
}

// Returns the content of an input that's exactly one quotation.
pub fn Escaper.decode(self, input: Str) -> Text fails Fault {
  claim never panics
  claim terminates
  claim if succeeds { @is_quotation(input, 0, input.size, result) }
  claim if fails Fault(fault) {
    input.is_boundary(fault.at) and @is_fault_of_whole(input, fault)
  }

  claim every content: Text {
    if @is_quotation(input, 0, input.size, content) { succeeds and result == content }
  }

  claim every original: Text {
    if input == @encoding(original) { succeeds and result == original }
  }

  (text, end) = @decode_at(input, 0)
  expect_end(input, end)
  text
}

// Reads the quotation that begins at byte `start`, and returns its content and where it ends.
//
// If an escape begins with the closing delimiter, as `""` does in CSV, the escape wins. So what
// follows a quotation mustn't turn its closing delimiter into an escape.
pub fn Escaper.decode_at(self, input: Str, start: Size) -> (Text, Size) fails Fault {
  require input.is_boundary(start)

  claim never panics
  claim terminates
  claim if succeeds { start <= result.1 and input.is_boundary(result.1) }
  claim if fails Fault(fault) { start <= fault.at and input.is_boundary(fault.at) }
  claim if succeeds { @is_quotation(input, start, result.1, result.0) }
  claim if fails Fault(fault) { @is_first_fault(input, start, fault) }
  claim every content: Text {
    every end: Size {
      if @is_quotation(input, start, end, content) {
        succeeds and result.0 == content and result.1 == end
      }
    }
  }

  claim every original: Text {
    if @is_written_at(input, start, original) {
      succeeds and result.0 == original and result.1 == start + @encoding(original).size
    }
  }

  (text, stop) = @read_content(input, pass_opening(input, start, @open))
  (text, @pass_closing(input, stop))
}

// Reads plain text and escapes for as long as there are any, and returns what they stand for and
// where they stop.
internal fn Escaper.read_content(self, input: Str, start: Size) -> (Text, Size) fails Fault {
  require input.is_boundary(start)

  claim if succeeds {
    start <= result.1 <= input.size and input.is_boundary(result.1)
  }

  claim if fails Fault(fault) { start <= fault.at and input.is_boundary(fault.at) }
  claim if succeeds {
    @is_content(input, start, result.1, result.0) and not @number_begins_at(input, result.1)
  }

  // It only fails for a malformed number.
  claim if fails Fault(fault) {
    (any text: Text { @is_content(input, start, fault.at, text) })
      and @number_begins_at(input, fault.at)
      and fault.reason == @reason_at(input, fault.at)
  }

  claim every content: Text {
    every stop: Size {
      if @is_content(input, start, stop, content) and not @number_begins_at(input, stop) {
        succeeds and result.0 == content and result.1 == stop
      }
    }
  }

  claim every original: Text {
    if @is_body_at(input, start, original) {
      succeeds and result.0 == original and result.1 == start + @body_from(original, 0).size
    }
  }

  var text = "", at = start
  loop {
    decreases input.size - at
    invariant start <= at <= input.size and input.is_boundary(at)

    // Whoever wrote this input, it has no fault before `at`, and can't be read another way.
    invariant @has_read(input, start, at, text)

    // If the encoder wrote this input, `text` is how its content begins, and the rest is at `at`.
    invariant every original: Text {
      if @is_body_at(input, start, original) {
        @remains(input, at, start + @body_from(original, 0).size, original, text)
      }
    }

    stop = @escaped.find_or_end(input, at)
    prove every original: Text {
      if @is_body_at(input, start, original) {
        @stops(
          input,
          stop,
          start + @body_from(original, 0).size,
          original,
          text.bytes + input.bytes[at..stop],
        )
      }
    } by {
      plain_run_is_read(self, input, at, stop, start + @body_from(original, 0).size, original, text)
    }

    proof plain_text_is_read(self, input, start, at, stop, text)
    text.add(input[at..stop])
    (char, end) = @read_escape(input, stop) else return (text, stop)
    proof piece_is_read(self, input, start, stop, end, text, char)
    text.push_char(char)
    at = end
  }
}

// If an escape begins at `at`, returns its character and where it ends.
fn Escaper.read_escape(self, input: Str, at: Size) -> (Char, Size)? fails Fault {
  require at <= input.size

  claim never panics
  claim terminates
  claim if succeeds and result is some((_, end)) {
    at < end <= input.size and input.is_boundary(end)
  }

  claim if succeeds and result is some((char, end)) { @is_escape(input, at, end, char) }
  claim if succeeds and result is none { not @number_begins_at(input, at) }
  claim if fails Fault(fault) {
    fault.at == at and fault.reason == @reason_at(input, at) and @number_begins_at(input, at)
  }

  claim every char: Char {
    every end: Size {
      if @is_escape(input, at, end, char) {
        succeeds and result is some(found) and found.0 == char and found.1 == end
      }
    }
  }

  claim if @halts_at(input, at) { succeeds and result is none }
  claim every char: Char {
    if @is_escape_at(input, at, char) {
      succeeds
        and result is some(found)
        and found.0 == char
        and found.1 == at + @escape_of(char).size
    }
  }

  prove every char: Char {
    if @is_escape_at(input, at, char) { @is_read_as_written(input, at, char) }
  } by {
    escape_is_read_as_written(self, input, at, char)
  }

  if @numeric is some(numeric) and numeric.numerals.begins_at(input, at) {
    prove every char: Char {
      every end: Size {
        if at < end <= input.size and @spellings.meaning(input.bytes[at..end]) == char {
          numeric.spells(input, at, end, char)
        }
      }
    } by {
      spelling_agrees_with_number(self, input, at, end, char)
    }

    return numeric.read(input, at)
  }

  @spellings.read(input, at)
}

// Returns where the quotation ends, given a place that has neither plain text nor an escape.
fn Escaper.pass_closing(self, input: Str, at: Size) -> Size fails Fault {
  require input.is_boundary(at)
  proved require not @number_begins_at(input, at)

  claim succeeds == @is_closing(input, at)
  claim if succeeds { result == at + @close.size }
  claim if fails Fault(fault) { fault.at == at and fault.reason == @reason_at(input, at) }
  claim if @closes_at(input, at) { succeeds and result == at + @close.size }

  is_closed = if @close.is_empty() { at == input.size } else { input[at..].starts_with(@close) }
  if is_closed { at + @close.size } else { fail @fault_at(input, at) }
}

// Describes a place where the content stops, and shouldn't.
internal fn Escaper.fault_at(self, input: Str, at: Size) -> Fault {
  require input.is_boundary(at)
  proved require not @number_begins_at(input, at)

  claim result.at == at and result.reason == @reason_at(input, at)

  char = char_at(input, at) else return Fault { at, reason: :not_closed }
  Fault { at, reason: if @leads.has(char) { :bad_escape } else { :unescaped(char) } }
}

// What a table for rows has to know of its fields' table.

internal fn Escaper.escapes(self, char: Char) -> Bool { @escaped.has(char) }

internal fn Escaper.begins_escape(self, char: Char) -> Bool {
  claim result == @is_lead(char)
  claim every table: EscapeTable {
    if @is_from(table) { result == leads_escape(table, char) }
  }

  @leads.has(char)
}

internal fn Escaper.first_forbidden(self, text: Str) -> Unencodable? {
  claim every table: EscapeTable {
    if @is_from(table) { (result is none) == is_carried(table, text) }
  }

  claim every table: EscapeTable {
    if @is_from(table) and result is some(found) { is_first_ruled_out(table, text, found) }
  }

  @forbidden.first_in(text)
}

// Whether the closing delimiter, followed by this character, is the start of an escape.
internal fn Escaper.closing_runs_into(self, next: Char) -> Bool {
  claim result == @is_escape_start(@close.bytes + bytes_of(next))
  claim every table: EscapeTable {
    if @is_from(table) {
      result == starts_escape(table, table.close.bytes + bytes_of(next))
    }
  }

  longer = "{@close}{next}"
  if @spellings.any_begins_with(longer) { return true }
  form = @numeric else return false
  form.numerals.prefix.starts_with(longer) or form.numerals.begins_at(longer, 0)
}
