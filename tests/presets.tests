import json
import quoting { Escaper, Fault, Fence }
import quoting/presets

test "JSON has every form of escape" {
  escaper = Escaper(presets.json)
  expect escaper.encode("\"\\/\u{8}\u{c}\n\r\t\u{1b}é") == `"\"\\/\b\f\n\r\t\u001bé"`
  expect escaper.decode(`"\/\u00E9\ud83d\ude00\n"`) == "/é😀\n"
  expect escaper.decode(`"ab\ud83d"`) fails Fault { at: 3, reason: :not_a_character }
  expect escaper.decode("\"a\nb\"") fails Fault { at: 2, reason: :unescaped('\n') }
}

test "JSON agrees with the json library, both ways" (text: Text) {
  escaper = Escaper(presets.json)
  expect json.decode<Text>(escaper.encode(text)) == text
  expect escaper.decode(json.encode(text)) == text
}

test "a URL component agrees with percent_encode" (text: Text) {
  escaper = Escaper(presets.url_component)
  every_ascii = Text.from_chars(List.filled_by(128, point => Char(u8(point))))
  sample = each(text, every_ascii)
  expect escaper.encode(sample) == sample.percent_encode()
  expect escaper.decode(sample.percent_encode()) == sample
}

test "CSV and the shell spell a quote by starting with one" {
  expect Escaper(presets.csv).encode("\"a\",\nb") == "\"\"\"a\"\",\nb\""
  expect Escaper(presets.shell).encode("it's $HOME") == `'it'\''s $HOME'`
  expect Escaper(presets.shell).decode(`'it'\''s'\'''`) == "it's'"
}

test "a Markdown block can hold another" {
  fence = Fence(presets.markdown_block("md"))
  expect fence.encode("```sh\nls\n```") == "````md\n```sh\nls\n```\n````"
  expect Fence(presets.markdown_block("a`b")) fails :mark_in_separator('`')
}

test "a raw string in Rust has marks only if it holds a quote" {
  fence = Fence(presets.rust_raw)
  expect fence.encode(`a\#`) == `r"a\#"`
  expect fence.encode(`"a"`) == `r#""a""#`
  expect fence.encode(`"#`) == `r##""#"##`
}
