import json
import quoting { Escaper, Fault, Fence, Unencodable }
import quoting/presets
import ./helpers { joinings }

// All of ASCII and Latin-1, and the edges of each encoding beyond them.
fn edge_chars() -> List<Char> {
  wide = "\u{7ff}\u{800}\u{2028}\u{d7ff}\u{e000}\u{feff}\u{ffff}\u{10000}\u{10ffff}"
  List.filled_by(256, point => Char(u8(point))) + wide.char_list()
}

test "JSON has every form of escape" {
  escaper = Escaper(presets.json)
  expect escaper.encode("\"\\/\u{8}\u{c}\n\r\t\u{1b}é") == `"\"\\/\b\f\n\r\t\u001bé"`
  expect escaper.decode(`"\/\u00E9\ud83d\ude00\n"`) == "/é😀\n"
  expect escaper.decode(`"ab\ud83d"`) fails Fault { at: 3, reason: :not_a_character }
  expect escaper.decode("\"a\nb\"") fails Fault { at: 2, reason: :unescaped('\n') }
}

test "JSON agrees with the json library, both ways" (text: Text) {
  escaper = Escaper(presets.json)
  expect json.decode<Text>(escaper.encode(text)) == text
  expect escaper.decode(json.encode(text)) == text
}

test "JSON escapes just the characters that RFC 8259 says it must, and rejects them raw" {
  escaper = Escaper(presets.json)
  for char in edge_chars() {
    raw = "\"{char}\""
    expect json.decode<Text>(escaper.encode("{char}")) == "{char}"
    expect (escaper.encode("{char}") != raw) == (Int(char) < 0x20 or char is '"' | '\\')
    if Int(char) < 0x20 {
      expect escaper.decode(raw) fails Fault { at: 1, reason: :unescaped(found) } and found == char
    }
  }
}

test "JSON accepts the same escapes as the json library" {
  escaper = Escaper(presets.json)
  bodies = edge_chars().map(char => "\\{char}")
    + joinings(4, [`\`, `"`, `\u`, "00", "1F", "g", `\ud83d`, `\uDE00`])

  for body in bodies {
    input = "\"{body}\""
    expected: Text? = json.decode<Text>(input) catch _ { none }
    if expected is some(text) and text.contains("\u{fffd}") {
      // The library replaces a lone surrogate, which is a fault here.
      expect escaper.decode(input) fails Fault { reason: :not_a_character, .. }
    } else {
      decoded: Text? = escaper.decode(input) catch _ { none }
      expect decoded == expected
    }
  }
}

test "a URL component agrees with percent_encode" (text: Text) {
  escaper = Escaper(presets.url_component)
  sample = each(text, Text.from_chars(edge_chars()))
  expect escaper.encode(sample) == sample.percent_encode()
  expect escaper.decode(sample.percent_encode()) == sample
}

test "a malformed URL component has the right reason" {
  escaper = Escaper(presets.url_component)
  expect escaper.decode(each("a%zz", "a%", "a%4", "a%4z")) fails Fault {
    at: 1,
    reason: :bad_escape,
  }

  expect escaper.decode(each("a%C3", "a%C3%zz", "a%FF")) fails Fault {
    at: 1,
    reason: :not_a_character,
  }

  expect escaper.decode("a+%zz") fails Fault { at: 1, reason: :unescaped('+') }
}

test "CSV and the shell escape nothing but their own quote" {
  (table, quote) = each((presets.csv, '"'), (presets.shell, '\''))
  others = Text.from_chars(edge_chars().filter(char => char != quote))
  expect Escaper(table).encode(others) == "{quote}{others}{quote}"
}

test "CSV and the shell spell a quote by starting with one" {
  expect Escaper(presets.csv).encode("\"a\",\nb") == "\"\"\"a\"\",\nb\""
  expect Escaper(presets.shell).encode("it's $HOME") == `'it'\''s $HOME'`
  expect Escaper(presets.shell).decode(`'it'\''s'\'''`) == "it's'"
}

test "a Markdown block has three backticks at least, since fewer would be inline code" {
  fence = Fence(presets.markdown_block())
  sample = each("", "make", "`a`", "``", "make\n")
  expect fence.encode(sample) == "```\n{sample}\n```"
  expect fence.decode("``\nmake\n``") fails Fault { at: 2, reason: :not_opened }
}

test "a Markdown block can hold another" {
  fence = Fence(presets.markdown_block("md"))
  expect fence.encode("```sh\nls\n```") == "````md\n```sh\nls\n```\n````"
  expect Fence(presets.markdown_block("a`b")) fails :mark_in_separator('`')
}

test "a Markdown block with no lines is read as never closed" {
  expect Fence(presets.markdown_block()).decode("```\n```") fails Fault {
    at: 7,
    reason: :not_closed,
  }
}

test "a Markdown block is read up to a line that only begins like its closing fence" {
  block = Fence(presets.markdown_block())
  input = "```\na\n```sh\nb\n```"
  expect block.decode_at(input, 0) == ("a", 9)
  expect block.decode(input) fails Fault { at: 9, reason: :trailing_text }
}

test "a Markdown block's language can't add lines to the sample" {
  language = each("sh\nrm -rf build", "sh\rrm -rf build", "sh\n")
  expect presets.markdown_block(language) fails :line_break_in_language
}

test "inline code has a backtick on each side, or more and padding if it needs them" {
  span = Fence(presets.markdown_inline)
  expect span.encode_checked("a<b") == "`a<b`"
  expect span.encode_checked("`") == "`` ` ``"
}

test "a raw string in Rust has marks only if it holds a quote" {
  fence = Fence(presets.rust_raw)
  expect fence.encode(`a\#`) == `r"a\#"`
  expect fence.encode(`"a"`) == `r#""a""#`
  expect fence.encode(`"#`) == `r##""#"##`
}

// The edge characters that a checked encoding fails for. It has to give the rest as `encode` does.
fn ruled_out(encode: fn(Str) -> Text, encode_checked: fn(Str) -> Text fails Unencodable) -> Text {
  var found = ""
  for char in edge_chars() {
    checked = encode_checked("{char}") catch _ {
      found.push_char(char)
      continue
    }

    expect checked == encode("{char}")
  }

  found
}

test "each table of escapes rules out just the characters that its format can't carry" {
  (table, expected) = each(
    (presets.json, ""),
    (presets.csv, ""),
    (presets.url_component, ""),
    (presets.url_segment, "."),
    (presets.shell, "\u{0}"),
  )
  escaper = Escaper(table)
  expect ruled_out(text => escaper.encode(text), text => escaper.encode_checked(text)) == expected
}

test "each fence rules out just the characters that its format can't carry" {
  (table, expected) = each(
    (presets.rust_raw, "\r"),
    (presets.markdown_block(), "\u{0}\r"),
    (presets.markdown_inline, "\u{0}\n\r"),
  )
  fence = Fence(table)
  expect ruled_out(text => fence.encode(text), text => fence.encode_checked(text)) == expected
}

// These are what rustc rejected by default, when it was given every character in a raw string.
const rejected_by_rustc =
  "\r\u{202a}\u{202b}\u{202c}\u{202d}\u{202e}\u{2066}\u{2067}\u{2068}\u{2069}"

test "of all characters, a raw string rules out just those that Rust's compiler rejects" {
  fence = Fence(presets.rust_raw)
  var found = ""
  for point in 0..=0x10_ffff {
    char = Char.of(u32(point)) else continue
    _ = fence.encode_checked("{char}") catch _ { found.push_char(char) }
  }

  expect found == rejected_by_rustc
}

test "a URL segment is written as a component is" (text: Text) {
  sample = each(text, Text.from_chars(edge_chars()))
  expect Escaper(presets.url_segment).encode(sample) == sample.percent_encode()
}

test "decoding a URL segment doesn't make it safe in a path" {
  segment = Escaper(presets.url_segment)
  expect segment.decode("%2E%2E") == ".."
  expect segment.decode("..%2F..%2Fetc") == "../../etc"
  expect segment.encode_checked("%2E%2E") == "%252E%252E"
}
