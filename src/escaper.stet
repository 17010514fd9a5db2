// Derives an encoder and a decoder from a table of escapes.

import ./char_set { CharSet, char_at }
import ./fault { Fault, expect_end, pass_opening }
import ./numerals { Numerals }
import ./numeric { Numeric, NumericEscape }
import ./refusal { Refusal }
import ./spellings { Escape, Spellings }

// A quoting scheme, as plain data. Either delimiter may be empty, and a quotation with no closing
// delimiter runs to the end of the input.
pub data EscapeTable {
  open: Text = "",
  close: Text = "",
  // The characters that are escaped, each with its spelling.
  escapes: List<Escape> = [],
  // More spellings, which are read but never written, such as JSON's `\/`.
  aliases: List<Escape> = [],
  // More characters to escape, by number. Any character may be read in this form.
  numeric: NumericEscape? = none,
}

// The encoder and decoder for a table that has been checked.
//
// Every escape, and the closing delimiter, begins with a character that's itself escaped. So the
// encoder never copies anything that could begin one, and both directions can pass over the text
// between escaped characters without looking at it further.
pub type Escaper {
  open: Text,
  close: Text,
  escaped: CharSet,
  written: Map<Char, Text>,
  spellings: Spellings,
  numeric: Numeric?,
  // The characters that escapes begin with, which only decide how a fault is described.
  leads: Set<Char>,
}

pub fn Escaper.new(table: EscapeTable) -> Escaper fails Refusal {
  written = spelling_of_each(table.escapes)
  escaped = CharSet(written.keys(), table.numeric?.ranges else [])
  readable = table.escapes + table.aliases
  spellings = Spellings(readable)
  if char_at(table.close, 0) is some(first) and not escaped.has(first) {
    fail :unescapable_delimiter(first)
  }

  var leads = Set<Char>()
  for escape in readable { leads.add(escaped_lead(escape.spelling, escaped)) }
  if spellings.read(table.close, 0) is some((_, end)) {
    fail :hidden_delimiter(table.close.first_bytes(end))
  }

  numeric = table.numeric.map(form => Numeric(form))
  if numeric?.numerals is some(numerals) {
    leads.add(escaped_lead(numerals.prefix, escaped))
    keep_apart(numerals, readable, table.close)
  }

  Escaper { open: table.open, close: table.close, escaped, written, spellings, numeric, leads }
}

// Refuses anything that could be taken for a number, or that a number could be taken for.
fn keep_apart(numerals: Numerals, escapes: [Escape], close: Str) fails Refusal {
  if numerals.begins_at(close, 0) { fail :hidden_delimiter(numerals.prefix) }
  for escape in escapes {
    if numerals.prefix.starts_with(escape.spelling) or numerals.begins_at(escape.spelling, 0) {
      fail :ambiguous_with_number(escape.spelling)
    }
  }
}

fn spelling_of_each(escapes: [Escape]) -> Map<Char, Text> fails Refusal {
  var written = Map<Char, Text>()
  for escape in escapes {
    if written.get(escape.char) is some(other) and other != escape.spelling {
      fail :spelled_twice(escape.char)
    }

    written[escape.char] = escape.spelling
  }

  written
}

// Returns the character that an escape begins with. Unless that's escaped, content could imitate
// the escape.
fn escaped_lead(escape: Str, escaped: CharSet) -> Char fails Refusal {
  if char_at(escape, 0) is some(lead) and escaped.has(lead) { return lead }
  fail :imitable_escape(escape)
}

// Returns the text, escaped and between the delimiters.
pub fn Escaper.encode(self, text: Str) -> Text {
  var out = ""
  out.reserve(@open.size + text.size + @close.size)
  @encode_into(edit out, text)
  out
}

// Appends what `encode` returns to `out`.
pub fn Escaper.encode_into(self, edit out: Text, text: Str) {
  out.add(@open)
  var at: Size = 0
  loop {
    stop = @escaped.find_or_end(text, at)
    out.add(text[at..stop])
    char = char_at(text, stop) else break
    @write_escape(edit out, char)
    at = stop + char.utf8_size()
  }

  out.add(@close)
}

fn Escaper.write_escape(self, edit out: Text, char: Char) {
  if @written.get(char) is some(spelling) { return out.add(spelling) }
  numeric = @numeric else panic("an escaped character has a spelling, or is in a numeric range")
  numeric.write(edit out, char)
}

// Returns the content of an input that's exactly one quotation.
pub fn Escaper.decode(self, input: Str) -> Text fails Fault {
  (text, end) = @decode_at(input, 0)
  expect_end(input, end)
  text
}

// Reads the quotation that begins at byte `start`, and returns its content and where it ends.
//
// If an escape begins with the closing delimiter, as `""` does in CSV, the escape wins. So what
// follows a quotation mustn't turn its closing delimiter into an escape.
pub fn Escaper.decode_at(self, input: Str, start: Size) -> (Text, Size) fails Fault {
  require input.is_boundary(start)

  var text = "", at = pass_opening(input, start, @open)
  loop {
    stop = @escaped.find_or_end(input, at)
    text.add(input[at..stop])
    (char, end) = @read_escape(input, stop) else return (text, @pass_closing(input, stop))
    text.push_char(char)
    at = end
  }
}

// If an escape begins at `at`, returns its character and where it ends.
fn Escaper.read_escape(self, input: Str, at: Size) -> (Char, Size)? fails Fault {
  require at <= input.size

  if @numeric is some(numeric) and numeric.numerals.begins_at(input, at) {
    return numeric.read(input, at)
  }

  @spellings.read(input, at)
}

// Returns where the quotation ends, given a place that has neither plain text nor an escape.
fn Escaper.pass_closing(self, input: Str, at: Size) -> Size fails Fault {
  require input.is_boundary(at)

  char = char_at(input, at) else {
    if @close.is_empty() { return at }
    fail Fault { at, reason: :not_closed }
  }

  if not @close.is_empty() and input[at..].starts_with(@close) { return at + @close.size }
  fail Fault { at, reason: if @leads.has(char) { :bad_escape } else { :unescaped(char) } }
}
