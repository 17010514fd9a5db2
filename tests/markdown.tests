// Reads what the Markdown preset writes as CommonMark does, and not with this package's decoder.

import quoting { Fence }
import quoting/presets
import ./helpers { joinings }

data CodeBlock { language: Text, lines: List<Text> }

// A line ends with LF, CR or CR LF.
fn lines_of(text: Str) -> List<Text> {
  text.replace("\r\n", "\n").replace("\r", "\n").split('\n').map(line => "{line}")
}

fn is_closing(line: Str, tick_count: Int) -> Bool {
  ticks = line.trim_chars(ascii_set(" \t"))
  not line.starts_with("    ") and ticks.size >= tick_count and ticks == "`".repeat(ticks.size)
}

// The code block that a page consists of, if it's just one (CommonMark, section 4.5).
fn only_block(page: Str) -> CodeBlock? {
  lines = lines_of(page)
  tick_count = lines[0].bytes.skip(0, "`")
  language = lines[0][tick_count..]
  if tick_count < 3 or language.has('`') { return none }
  body = lines[1..]
  end = try body.find_where(line => is_closing(line, tick_count))
  if end == body.size - 1 { CodeBlock { language, lines: body[..end] } } else { none }
}

const parts: [Str] = ["a", " ", "`", "```", "~~~", "\n", "\r"]

test "Markdown shows just the sample, in the language given, unless that language is refused" {
  samples = joinings(4, parts)
  var accepted = 0
  for language in joinings(3, parts) {
    fence = Fence(presets.markdown_block(language)) catch _ { continue }
    accepted += 1
    for sample in samples {
      // The last line ends too, so a CR at the sample's end doesn't begin another.
      lines = lines_of(sample + "\n")
      expected = CodeBlock { language, lines: lines[..lines.size - 1] }
      expect only_block(fence.encode(sample)) == expected
    }
  }

  expect accepted == joinings(3, ["a", " ", "~~~"]).size
}
