// The checked encoding tells of text that a format would lose.

import quoting { CharRange, EscapeTable, Escaper, Fence, FenceTable, Unencodable }
import quoting/presets

fn hashes(count: Size) -> Text { "#".repeat(count) }

test "a raw string in Rust can't carry a CR, which plain encoding still writes" {
  fence = Fence(presets.rust_raw)
  expect fence.encode("é\r\n") == "r\"é\r\n\""
  expect fence.decode("r\"é\r\n\"") == "é\r\n"
  expect fence.encode_checked("é\r\n") fails Unencodable { at: 2, reason: :forbidden_char('\r') }
}

test "a raw string in Rust can't carry a character that changes the direction of text" {
  fence = Fence(presets.rust_raw)
  expect fence.encode("a\u{202e}b") == "r\"a\u{202e}b\""
  expect fence.decode("r\"a\u{202e}b\"") == "a\u{202e}b"
  expect fence.encode_checked("a\u{202e}b") fails Unencodable {
    at: 1,
    reason: :forbidden_char('\u{202e}'),
  }

  expect fence.encode_checked(each("\u{202a}", "\u{2066}", "\u{2069}")) fails Unencodable {
    at: 0,
    ..,
  }
}

test "a raw string in Rust can carry U+200F, and the neighbors of its forbidden ranges" {
  text = each("\u{200f}", "\u{2029}", "\u{202f}", "\u{2065}", "\u{206a}")
  expect Fence(presets.rust_raw).encode_checked(text) == "r\"{text}\""
}

test "a raw string in Rust has 255 marks at most" {
  fence = Fence(presets.rust_raw)
  expect fence.encode_checked(`"` + hashes(254)) == "r{hashes(255)}\"\"{hashes(254)}\"{hashes(255)}"
  expect fence.encode_checked(hashes(300)) == "r\"{hashes(300)}\""
  expect fence.encode_checked(`"` + hashes(255)) fails Unencodable {
    at: 1,
    reason: :too_many_marks,
  }
}

test "the earlier of a CR and too many marks is reported" {
  fence = Fence(presets.rust_raw)
  expect fence.encode_checked("a\"{hashes(255)}\r") fails Unencodable {
    at: 2,
    reason: :too_many_marks,
  }

  expect fence.encode_checked("\r\"{hashes(255)}") fails Unencodable {
    at: 0,
    reason: :forbidden_char('\r'),
  }
}

test "a segment of a path can't be . or .., though a value in a query can" {
  segment = Escaper(presets.url_segment)
  expect segment.encode_checked("...") == "..."
  expect segment.encode_checked("../x") == "..%2Fx"
  expect Escaper(presets.url_component).encode_checked("..") == ".."
  expect segment.encode_checked(each(".", "..")) fails Unencodable {
    at: 0,
    reason: :forbidden_text,
  }
}

test "a segment of a path can't be empty, though a value in a query can" {
  segment = Escaper(presets.url_segment)
  expect segment.encode_checked("") fails Unencodable { at: 0, reason: :forbidden_text }
  expect segment.encode("") == ""
  expect Escaper(presets.url_component).encode_checked("") == ""
}

test "a word for the shell can't carry U+0000" {
  shell = Escaper(presets.shell)
  expect shell.encode_checked("it's") == `'it'\''s'`
  expect shell.encode_checked("a\u{0}b") fails Unencodable {
    at: 1,
    reason: :forbidden_char('\u{0}'),
  }
}

test "a Markdown block can't carry a CR or U+0000" {
  block = Fence(presets.markdown_block("sh"))
  char = each('\r', '\u{0}')
  expect block.encode_checked("make{char}\n") fails Unencodable {
    at: 4,
    reason: :forbidden_char(named),
  } and named == char
}

test "inline code can't be empty or hold a line break, which plain encoding still writes" {
  span = Fence(presets.markdown_inline)
  (text, expected) = each(
    ("a\n\n<b>x</b>", Unencodable { at: 1, reason: :forbidden_char('\n') }),
    ("é\r", Unencodable { at: 2, reason: :forbidden_char('\r') }),
    ("", Unencodable { at: 0, reason: :forbidden_text }),
  )
  expect span.encode_checked(text) fails Unencodable(why) and why == expected
  expect span.decode(span.encode(text)) == text
}

test "JSON, a CSV field and a URL component forbid nothing" (text: Text) {
  escaper = Escaper(each(presets.json, presets.csv, presets.url_component))
  sample = each(text, ".", "\u{0}\r")
  expect escaper.encode_checked(sample) == escaper.encode(sample)
}

test "a limit on marks can be as low as min_marks" {
  block = Fence(FenceTable { ..presets.markdown_block(), max_marks: 3 })
  expect block.encode_checked("a``") == "```\na``\n```"
  expect block.encode_checked("a```") fails Unencodable { at: 1, reason: :too_many_marks }
}

test "a limit on marks is refused if it's 0, or less than min_marks" {
  expect Fence(FenceTable { ..presets.markdown_block(), max_marks: 2 }) fails :too_few_marks(2)
  expect Fence(FenceTable { ..presets.rust_raw, max_marks: 0 }) fails :too_few_marks(0)
}

test "a forbidden range that runs backward is refused, since it would forbid nothing" {
  forbidden_chars: List<CharRange> = [CharRange { first: 'z', last: 'a' }]
  expect Escaper(EscapeTable { forbidden_chars }) fails :backward_range('z', 'a')
  expect Fence(FenceTable { ..presets.rust_raw, forbidden_chars }) fails :backward_range('z', 'a')
}
