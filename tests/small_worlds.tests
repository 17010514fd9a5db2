// Tries every small table over a tiny alphabet, where spellings, delimiters and content overlap in
// every way. Each table that's accepted has to keep its promises on every short text.

import quoting { CharRange, Escape, EscapeTable, Escaper, Fence, FenceTable, NumericEscape }
import quoting/presets
import ./checked_model { Checked, forbidden_places, model_fence, model_result }
import ./escape_model { model_decode }
import ./fence_model { model_unfence }
import ./helpers { Decoded, joinings, real_decode }

fn small_escape_tables() -> List<EscapeTable> {
  short = joinings(2, ["a", "é", "1"])
  var numerics: List<NumericEscape?> = [none], tables = List<EscapeTable>()
  for prefix in ["a", "é", "aé"] {
    ranges: List<CharRange> = [CharRange { first: '\u{1}', last: '\u{1}' }]
    numerics.push(NumericEscape { ranges, prefix, digits: :octal, width: 1 })
  }

  for close in short {
    for numeric in numerics {
      for first in short {
        table = EscapeTable { close, numeric, escapes: [Escape { char: 'a', spelling: first }] }
        tables.push(table)
        for second in short {
          escape = Escape { char: 'é', spelling: second }
          tables.push(EscapeTable { ..table, escapes: table.escapes + [escape] })
          tables.push(EscapeTable { ..table, aliases: [escape] })
        }
      }
    }
  }

  tables
}

test "every small table of escapes is refused, or round-trips and finds the model's faults" {
  contents = joinings(3, ["a", "é", "1", "\u{1}"])
  inputs = joinings(4, ["a", "é", "1"])
  var accepted = 0
  for table in small_escape_tables() {
    escaper = Escaper(table) catch _ { continue }
    accepted += 1
    for text in contents { expect escaper.decode(escaper.encode(text)) == text }

    for input in inputs {
      expect real_decode(escaper, input) == model_decode(table, input)
    }
  }

  expect accepted == 735  // Refusing more tables would pass the rest of this test.
}

fn small_fence_tables() -> List<FenceTable> {
  parts = ["", "#", "é", "#é", " "]
  paddings: List<Ascii?> = [none, ' ', '#']
  var tables = List<FenceTable>()
  for min_marks in u8(0)..3 {
    for padding in paddings {
      for outer in parts {
        for open_after in parts {
          for close_before in parts {
            table = FenceTable { mark: '#', min_marks, padding, open_after, close_before }
            tables.push(FenceTable { ..table, open_before: outer, close_after: outer })
          }
        }
      }
    }
  }

  tables
}

test "every small family of fences is refused, or can't be closed early or late" {
  contents = joinings(4, ["#", "é", " "])
  var accepted = 0
  for table in small_fence_tables() {
    fence = Fence(table) catch _ { continue }
    accepted += 1
    for text in contents {
      fenced = fence.encode(text)
      for after in ["", "#", fenced] {
        expect fence.decode_at(fenced + after, 0) == (text[..], fenced.size)
      }
    }
  }

  expect accepted == 180  // 12 without padding and 24 with it, for each of 5 outer parts.
}

test "every small family of fences reads what the model does, and finds its faults" {
  texts = joinings(3, ["#", "é", "è", " "])  // Two of these begin with the same byte.
  for table in small_fence_tables() {
    fence = Fence(table) catch _ { continue }

    // Short texts alone would seldom get past the opening, so each follows a part of a real fence.
    sample = fence.encode("#")
    for size in 0..=sample.size {
      for text in texts {
        input = sample.first_bytes(size) + text
        decoded = Decoded.text(fence.decode(input)) catch fault { Decoded.fault(fault) }
        expect decoded == model_unfence(table, input)
      }
    }
  }
}

fn range(first: Char, last: Char) -> CharRange { CharRange { first, last } }

fn small_bans() -> List<(List<Text>, List<CharRange>)> {
  texts: List<List<Text>> = [[], [""], ["##", "é\"", "#\"#"]]
  ranges: List<List<CharRange>> = [
    [],
    [range('#', '#')],
    [range('é', 'é'), range('"', '"')],
    [range('~', '😀'), range('é', 'ÿ')],
  ]

  texts.flat_map(forbidden => ranges.map(chars => (forbidden, chars)))
}

test "an Escaper fails just where the model does, and otherwise ignores what's forbidden" {
  plain = each(presets.csv, presets.url_component)
  unchecked = Escaper(plain)
  texts = joinings(4, ["#", "\"", "é", "è", " "])
  for (forbidden_texts, forbidden_chars) in small_bans() {
    escaper = Escaper(EscapeTable { ..plain, forbidden_texts, forbidden_chars })
    for text in texts {
      encoded = unchecked.encode(text)
      checked = Checked.text(escaper.encode_checked(text)) catch why { Checked.failed(why) }
      expect checked
        == model_result(forbidden_places(forbidden_texts, forbidden_chars, text), encoded)
      expect escaper.encode(text) == encoded
      expect escaper.decode(encoded) == text
    }
  }
}

test "a Fence fails just where the model does, and otherwise ignores what's forbidden" {
  plain = each(
    FenceTable { mark: '#', min_marks: 0, open_after: `"`, close_before: `"` },
    FenceTable { mark: '#', min_marks: 0, close_before: `"`, padding: ' ' },
    FenceTable { mark: '#', min_marks: 2, padding: ' ' },
  )

  unchecked = Fence(plain)
  texts = joinings(5, ["#", "\"", "é", " "])
  limits: List<Size?> = [none, max(plain.min_marks, 1), 3]
  for (forbidden_texts, forbidden_chars) in small_bans() {
    for max_marks in limits {
      table = FenceTable { ..plain, forbidden_texts, forbidden_chars, max_marks }
      fence = Fence(table)
      for text in texts {
        encoded = unchecked.encode(text)
        checked = Checked.text(fence.encode_checked(text)) catch why { Checked.failed(why) }
        expect checked == model_fence(table, encoded, text)
        expect fence.encode(text) == encoded
        expect fence.decode(encoded) == text
      }
    }
  }
}
