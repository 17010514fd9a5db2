// Derives an encoder and a decoder from a table of escapes.

part escaper/checking, escaper/encoding, escaper/decoding
part rules/escaper
part proofs/escaper
part proofs/faults
part proofs/byte_order_mark/quotations
part proofs/appending/quotations

import ./char_set { CharRange, CharSet, char_at, char_in }
import ./fault { Fault, Reason, expect_end, is_wrong_opening, pass_opening }
import ./forbidden { Forbidden, Restriction, Unencodable }
import ./numerals { Numerals }
import ./numeric { Numeric, NumericEscape, bytes_of, number_begins, numbers_move }
import ./proofs/bytes { is_moved, max_size, parts_appear }
import ./refusal { Refusal }
import ./rules/restrictions { comes_first, escaper_rules_out, is_carried, is_first_ruled_out }
import ./rules/tables {
  has_spelling, is_escaped, is_flaw_of_escaper, is_spelled_twice, leads_escape, starts_escape,
}
import ./spellings { Escape, Spellings }

// A quoting scheme, as plain data. Either delimiter may be empty, and a quotation with no closing
// delimiter runs to the end of the input.
pub data EscapeTable {
  open: Text = "",
  close: Text = "",
  // The characters that are escaped, each with its spelling.
  escapes: List<Escape> = [],
  // More spellings, which are read but never written, such as JSON's `\/`.
  aliases: List<Escape> = [],
  // More characters to escape, by number. Any character may be read in this form.
  numeric: NumericEscape? = none,
  // What the format can't carry, as whole texts and as characters. `encode_checked` fails for
  // these, and so does writing or appending rows. `encode`, decoding and reading rows ignore them.
  forbidden_texts: List<Text> = [],
  forbidden_chars: List<CharRange> = [],
  // Whether the format gives bare text another meaning, as a shell does. A table for rows of these
  // is then refused if it quotes only when needed. Nothing else looks.
  must_be_quoted: Bool = false,
}

// The encoder and decoder for a table that has been checked.
//
// Every escape, and the closing delimiter, begins with a character that's itself escaped. So the
// encoder never copies anything that could begin one, and both directions can pass over the text
// between escaped characters without looking at it further.
pub type Escaper {
  internal readonly open: Text,
  internal readonly close: Text,
  escaped: CharSet,
  written: Map<Char, Text>,
  spellings: Spellings,
  numeric: Numeric?,
  // The characters that escapes begin with, which only decide how a fault is described.
  leads: Set<Char>,
  forbidden: Forbidden,
}
  claim every char, spelling in @written { @spellings.meaning(spelling) == char }
  claim every char: Char {
    if @escaped.has(char) {
      @written.has(char) or @numeric is some(form) and form.can_write(char)
    }
  }
  claim every char: Char { @leads.has(char) == @is_lead(char) }
  claim @close.is_empty() or @escaped.is_at(@close, 0)
  claim every bytes: List<u8> {
    if @spellings.meaning(bytes) is not none {
      @escaped.is_at(bytes, 0) and not @close.bytes.starts_with(bytes)
    }
  }
  claim if @numeric is some(form) {
    @escaped.is_at(form.numerals.prefix, 0)
      and not form.numerals.begins_at(@close, 0)
      and every bytes: List<u8> {
        if @spellings.meaning(bytes) is some(char) {
          stands_apart(bytes, form.numerals) or form.spells(bytes, 0, bytes.size, char)
        }
      }
  }

// What a table for rows has to know of its fields' table.

internal fn Escaper.escapes(self, char: Char) -> Bool { @escaped.has(char) }

internal fn Escaper.begins_escape(self, char: Char) -> Bool {
  claim result == @is_lead(char)
  claim every table: EscapeTable {
    if @is_from(table) { result == leads_escape(table, char) }
  }

  @leads.has(char)
}

internal fn Escaper.first_forbidden(self, text: Str) -> Unencodable? {
  claim every table: EscapeTable {
    if @is_from(table) { (result is none) == is_carried(table, text) }
  }

  claim every table: EscapeTable {
    if @is_from(table) and result is some(found) { is_first_ruled_out(table, text, found) }
  }

  @forbidden.first_in(text)
}

// Whether the closing delimiter, followed by this character, is the start of an escape.
internal fn Escaper.closing_runs_into(self, next: Char) -> Bool {
  claim result == @is_escape_start(@close.bytes + bytes_of(next))
  claim every table: EscapeTable {
    if @is_from(table) {
      result == starts_escape(table, table.close.bytes + bytes_of(next))
    }
  }

  longer = "{@close}{next}"
  if @spellings.any_begins_with(longer) { return true }
  form = @numeric else return false
  form.numerals.prefix.starts_with(longer) or form.numerals.begins_at(longer, 0)
}
