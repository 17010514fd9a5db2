// Writes a text as a quotation.

part of escaper

// Returns the text, escaped and between the delimiters.
pub fn Escaper.encode(self, text: Str) -> Text {
  claim never panics except ["deep recursion"]
  claim terminates
  claim result == @encoding(text)

  var out = ""
  out.reserve(@open.size + text.size + @close.size)
  @encode_into(edit out, text)
  out
}

// Returns what `encode` does, or fails at the first place in the text that the table rules out.
pub fn Escaper.encode_checked(self, text: Str) -> Text fails Unencodable {
  claim never panics except ["deep recursion"]
  claim terminates
  claim if succeeds { result == @encoding(text) }
  claim every table: EscapeTable {
    if @is_from(table) and fails Unencodable(found) {
      escaper_rules_out(table, text, found.at, found.reason)
    }
  }

  claim every table: EscapeTable {
    every at: Size {
      every reason: Restriction {
        if @is_from(table) and escaper_rules_out(table, text, at, reason) {
          fails Unencodable(found) and comes_first(found, at, reason)
        }
      }
    }
  }

  if @forbidden.first_in(text) is some(found) { fail found }
  @encode(text)
}

// Appends what `encode` returns to `out`.
pub fn Escaper.encode_into(self, edit out: Text, text: Str) {
  claim never panics except ["deep recursion"]
  claim terminates
  claim out == old out + @encoding(text)

  out.add(@open)
  var at: Size = 0
  loop {
    decreases text.size - at
    invariant out + @body_from(text, at) == old out + @open + @body_from(text, 0)

    stop = @escaped.find_or_end(text, at)
    proof plain_run_is_copied(self, text, at, stop)
    out.add(text[at..stop])
    char = char_at(text, stop) else break
    @write_escape(edit out, char)
    at = stop + char.utf8_size()
  }

  out.add(@close)
}

fn Escaper.write_escape(self, edit out: Text, char: Char) {
  proved require @escaped.has(char)
  claim out == old out + @escape_of(char)

  if @written.get(char) is some(spelling) { return out.add(spelling) }
  numeric = @numeric else never  // An escaped character with no spelling is in a numeric range.
  numeric.write(edit out, char)
}
