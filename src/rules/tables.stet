// What each refusal says of a table, in terms of the plain data. A table is proved to be refused
// just if it has one of these flaws, and for one that it has.

import ../char_set { CharRange, char_in }
import ../escaper { EscapeTable }
import ../fence { FenceTable }
import ../numerals { digits_needed }
import ../numeric { Numeric, NumericEscape, bytes_of, first_number }
import ../refusal { Refusal }
import ../rows { RowTable }
import ../spellings { Escape }

pub spec fn is_flaw_of_escaper(table: EscapeTable, refusal: Refusal) -> Bool {
  readable = table.escapes + table.aliases
  match refusal {
    :spelled_twice(char) => is_spelled_twice(table.escapes, char)
    :unescapable_delimiter(char) => char_in(table.close, 0) == char and not is_escaped(table, char)
    :imitable_escape(text) => (has_spelling(readable, text)
        or table.numeric is some(form) and form.prefix == text)
      and not (char_in(text, 0) is some(lead) and is_escaped(table, lead))
    :hidden_delimiter(text) => has_spelling(readable, text) and table.close.bytes.starts_with(text)
      or table.numeric is some(form) and form.prefix == text and begins_as_number(table.close, form)
    :ambiguous_with_number(spelling) => table.numeric is some(form)
      and (form.prefix.bytes.starts_with(spelling) or begins_as_number(spelling, form))
      and any escape in readable {
        escape.spelling == spelling and not is_own_number(escape, form)
      }
    else => is_flaw_of_spellings(readable, refusal)
      or is_flaw_of_ranges(table.forbidden_chars, refusal)
      or table.numeric is some(form) and is_flaw_of_number(form, refusal)
  }
}

pub spec fn is_flaw_of_spellings(escapes: [Escape], refusal: Refusal) -> Bool {
  match refusal {
    :empty_spelling(char) => any escape in escapes {
      escape.char == char and escape.spelling.size == 0
    }
    :ambiguous_spellings(short, long) => if short == long {
      any escape in escapes {
        any other in escapes {
          escape.spelling == short and other.spelling == short and escape.char != other.char
        }
      }
    } else {
      has_spelling(escapes, short) and has_spelling(escapes, long) and long.bytes.starts_with(short)
    }
    else => false
  }
}

pub spec fn is_flaw_of_number(form: NumericEscape, refusal: Refusal) -> Bool {
  match refusal {
    :empty_prefix => form.prefix.size == 0
    :endless_number =>
      form.width is none and (form.suffix.size == 0 or digit_of(form.suffix[0]) < form.digits.radix)
    :too_few_digits(number) => form.width is some(width)
      and digits_needed(number, form.digits) > width
      and (width == 0 and number == 0 or has_first_number(form, number))
    else => is_flaw_of_ranges(form.ranges, refusal)
  }
}

pub spec fn is_flaw_of_ranges(ranges: [CharRange], refusal: Refusal) -> Bool {
  refusal is :backward_range(first, last)
    and first > last
    and any range in ranges { range.first == first and range.last == last }
}

// Some character in the form's ranges begins with this number.
pub spec fn has_first_number(form: NumericEscape, number: Int) -> Bool {
  any range in form.ranges {
    any char: Char {
      range.first <= char <= range.last and first_number(char, form.unit) == number
    }
  }
}

pub spec fn is_flaw_of_fence(table: FenceTable, refusal: Refusal) -> Bool {
  match refusal {
    :mark_in_separator(mark) => Int(mark) == table.mark
      and ((table.open_after.bytes + table.close_before.bytes).has(table.mark)
        or table.padding == table.mark)
    :no_separator =>
      table.padding is none and min(table.open_after.size, table.close_before.size) == 0
    :vanishing_fence => table.min_marks + table.close_before.size == 0
    :too_few_marks(limit) => table.max_marks == limit and (limit == 0 or limit < table.min_marks)
    else => is_flaw_of_ranges(table.forbidden_chars, refusal)
  }
}

pub spec fn is_flaw_of_rows(table: RowTable, refusal: Refusal) -> Bool {
  is_flaw_of_escaper(table.fields, refusal) or is_flaw_of_structure(table, refusal)
}

pub spec fn is_flaw_of_structure(table: RowTable, refusal: Refusal) -> Bool {
  fields = table.fields
  match refusal {
    :one_delimiter => (fields.open.size == 0) != (fields.close.size == 0)
    :structural_opening(char) => char_in(fields.open, 0) == char and is_structural(table, char)
    :closing_runs_on(char) => fields.close.size > 0
      and follows_field(table, char)
      and starts_escape(fields, fields.close.bytes + bytes_of(char))
    :unescaped_structural(char) =>
      fields.open.size == 0 and is_structural(table, char) and not is_escaped(fields, char)
    :structural_begins_escape(char) =>
      fields.open.size == 0 and is_structural(table, char) and leads_escape(fields, char)
    :bare_fields => fields.must_be_quoted and table.quoting != :always
    else => is_flaw_of_endings(endings_of(table), table.separator, refusal)
  }
}

pub spec fn is_flaw_of_endings(endings: [Text], separator: Char, refusal: Refusal) -> Bool {
  match refusal {
    :empty_ending => any ending in endings { ending.size == 0 }
    :separator_in_ending(ending) => endings.has(ending) and ending.char_list().has(separator)
    :ambiguous_endings(short, long) =>
      endings.has(short) and endings.has(long) and short != long and long.bytes.starts_with(short)
    else => false
  }
}

pub spec fn endings_of(table: RowTable) -> [Text] { [table.ending] + table.other_endings }

pub spec fn is_structural(table: RowTable, char: Char) -> Bool {
  char == table.separator or any ending in endings_of(table) { ending.char_list().has(char) }
}

pub spec fn follows_field(table: RowTable, char: Char) -> Bool {
  char == table.separator or any ending in endings_of(table) { char_in(ending, 0) == char }
}

pub spec fn needs_quotes(table: RowTable, char: Char) -> Bool {
  is_structural(table, char)
    or is_escaped(table.fields, char)
    or char_in(table.fields.open, 0) == char
}

// With the byte after it, the closing delimiter could be the start of an escape.
pub spec fn runs_into_escape(table: EscapeTable, next: u8) -> Bool {
  starts_escape(table, table.close.bytes + [next])
}

pub spec fn starts_escape(table: EscapeTable, bytes: [u8]) -> Bool {
  (any escape in table.escapes + table.aliases { escape.spelling.bytes.starts_with(bytes) })
    or table.numeric is some(form)
      and (form.prefix.bytes.starts_with(bytes) or begins_as_number(bytes, form))
}

pub spec fn leads_escape(table: EscapeTable, char: Char) -> Bool {
  (any escape in table.escapes + table.aliases { char_in(escape.spelling, 0) == char })
    or table.numeric is some(form) and char_in(form.prefix, 0) == char
}

pub spec fn is_escaped(table: EscapeTable, char: Char) -> Bool {
  (any escape in table.escapes { escape.char == char })
    or table.numeric is some(form)
      and any range in form.ranges { range.first <= char <= range.last }
}

pub spec fn is_spelled_twice(escapes: [Escape], char: Char) -> Bool {
  any escape in escapes {
    any other in escapes {
      escape.char == char and other.char == char and escape.spelling != other.spelling
    }
  }
}

pub spec fn has_spelling(escapes: [Escape], bytes: [u8]) -> Bool {
  any escape in escapes { escape.spelling.bytes == bytes }
}

pub spec fn begins_as_number(bytes: [u8], form: NumericEscape) -> Bool {
  bytes.starts_with(form.prefix)
    and bytes.get(form.prefix.size) is some(byte)
    and digit_of(byte) < form.digits.radix
}

// The whole of the escape's spelling is its character's numbers, however their digits are written.
pub spec fn is_own_number(escape: Escape, form: NumericEscape) -> Bool {
  any numeric: Numeric {
    numeric.has_form(form) and numeric.spells(escape.spelling, 0, escape.spelling.size, escape.char)
  }
}
