// Tries every small table over a tiny alphabet, where spellings, delimiters and content overlap in
// every way. Each table that's accepted has to keep its promises on every short text.

import quoting { CharRange, Escape, EscapeTable, Escaper, Fault, Fence, FenceTable, NumericEscape }
import ./escape_model { model_decode }
import ./helpers { Decoded, joinings, real_decode }

fn small_escape_tables() -> List<EscapeTable> {
  short = joinings(2, ["a", "é", "1"])
  var numerics: List<NumericEscape?> = [none], tables = List<EscapeTable>()
  for prefix in ["a", "é", "aé"] {
    ranges: List<CharRange> = [CharRange { first: '\u{1}', last: '\u{1}' }]
    numerics.push(NumericEscape { ranges, prefix, digits: :octal, width: 1 })
  }

  for close in short {
    for numeric in numerics {
      for first in short {
        table = EscapeTable { close, numeric, escapes: [Escape { char: 'a', spelling: first }] }
        tables.push(table)
        for second in short {
          escape = Escape { char: 'é', spelling: second }
          tables.push(EscapeTable { ..table, escapes: table.escapes + [escape] })
          tables.push(EscapeTable { ..table, aliases: [escape] })
        }
      }
    }
  }

  tables
}

test "every small table of escapes is refused, or round-trips and finds the model's faults" {
  contents = joinings(3, ["a", "é", "1", "\u{1}"])
  inputs = joinings(4, ["a", "é", "1"])
  var accepted = 0
  for table in small_escape_tables() {
    escaper = Escaper(table) catch _ { continue }
    accepted += 1
    for text in contents { expect escaper.decode(escaper.encode(text)) == text }

    for input in inputs {
      expect real_decode(escaper, input) == model_decode(table, input)
    }
  }

  expect accepted == 735  // Refusing more tables would pass the rest of this test.
}

fn small_fence_tables() -> List<FenceTable> {
  parts = ["", "#", "é", "#é", " "]
  paddings: List<Ascii?> = [none, ' ', '#']
  var tables = List<FenceTable>()
  for min_marks in u8(0)..3 {
    for padding in paddings {
      for outer in parts {
        for open_after in parts {
          for close_before in parts {
            table = FenceTable { mark: '#', min_marks, padding, open_after, close_before }
            tables.push(FenceTable { ..table, open_before: outer, close_after: outer })
          }
        }
      }
    }
  }

  tables
}

test "every small family of fences is refused, or can't be closed early or late" {
  contents = joinings(4, ["#", "é", " "])
  var accepted = 0
  for table in small_fence_tables() {
    fence = Fence(table) catch _ { continue }
    accepted += 1
    for text in contents {
      fenced = fence.encode(text)
      for after in ["", "#", fenced] {
        expect fence.decode_at(fenced + after, 0) == (text[..], fenced.size)
      }
    }
  }

  expect accepted == 180  // 12 without padding and 24 with it, for each of 5 outer parts.
}

// The model of a fence's decoder. It writes out each fence of the family that could fit, and tries
// the longest first.
fn model_unfence(table: FenceTable, input: Str) -> Decoded {
  boundaries = List.filled_by(input.size + 1, at => at).filter(at => input.is_boundary(at))
  var matched: Size = 0
  for extra in reverse 0..=input.size {
    marks = "{Char(table.mark)}".repeat(table.min_marks + extra)
    opening = table.open_before + marks + table.open_after
    closing = table.close_before + marks + table.close_after
    matched = max(matched, boundaries.last_where(at => opening.starts_with(input[..at])) else 0)
    rest = input.strip_prefix(opening) else continue
    (body, some(after)) =
      rest.cut_text(closing) else return :fault(Fault { at: input.size, reason: :not_closed })

    if after != "" {
      return :fault(Fault { at: input.size - after.size, reason: :trailing_text })
    }

    pad = table.padding.map(byte => "{Char(byte)}") else ""
    return :text(body.strip_prefix(pad)?.strip_suffix(pad) else body)
  }

  :fault(Fault { at: matched, reason: :not_opened })
}

test "every small family of fences reads what the model does, and finds its faults" {
  texts = joinings(3, ["#", "é", "è", " "])  // Two of these begin with the same byte.
  for table in small_fence_tables() {
    fence = Fence(table) catch _ { continue }

    // Short texts alone would seldom get past the opening, so each follows a part of a real fence.
    sample = fence.encode("#")
    for size in 0..=sample.size {
      for text in texts {
        input = sample.first_bytes(size) + text
        decoded = Decoded.text(fence.decode(input)) catch fault { Decoded.fault(fault) }
        expect decoded == model_unfence(table, input)
      }
    }
  }
}
