// Reads what the Markdown presets write as CommonMark does, and not with this package's decoder.

import quoting { Fence }
import quoting/presets
import ./helpers { joinings }

data CodeBlock { language: Text, lines: List<Text> }

// A line ends with LF, CR or CR LF.
fn lines_of(text: Str) -> List<Text> {
  text.replace("\r\n", "\n").replace("\r", "\n").split('\n').map(line => "{line}")
}

fn is_closing(line: Str, tick_count: Int) -> Bool {
  ticks = line.trim_chars(ascii_set(" \t"))
  not line.starts_with("    ") and ticks.size >= tick_count and ticks == "`".repeat(ticks.size)
}

// The code block that a page consists of, if it's just one (CommonMark, section 4.5).
fn only_block(page: Str) -> CodeBlock? {
  lines = lines_of(page)
  tick_count = lines[0].bytes.skip(0, "`")
  language = lines[0][tick_count..]
  if tick_count < 3 or language.has('`') { return none }
  body = lines[1..]
  end = try body.find_where(line => is_closing(line, tick_count))
  if end == body.size - 1 { CodeBlock { language, lines: body[..end] } } else { none }
}

const parts: [Str] = ["a", " ", "`", "```", "~~~", "\n", "\r"]

test "Markdown shows just the sample, in the language given, unless that language is refused" {
  samples = joinings(4, parts)
  var accepted = 0
  for language in joinings(3, parts) {
    fence = Fence(presets.markdown_block(language)) catch _ { continue }
    accepted += 1
    for sample in samples {
      // The last line ends too, so a CR at the sample's end doesn't begin another.
      lines = lines_of(sample + "\n")
      expected = CodeBlock { language, lines: lines[..lines.size - 1] }
      expect only_block(fence.encode(sample)) == expected
    }
  }

  expect accepted == joinings(3, ["a", " ", "~~~"]).size
}

// What's shown for a page that's just one code span (CommonMark, sections 2.3 and 6.1). A line
// break is never shown as itself. It becomes a space, or lets the next line end the paragraph.
fn only_span(page: Str) -> Text? {
  [line] = lines_of(page.replace("\u{0}", "\u{fffd}")) else return none
  ticks = line[..line.bytes.skip(0, "`")]
  body = try line[ticks.size..].strip_suffix(ticks)
  runs = body.bytes.split_where(byte => byte != '`')
  if ticks == "" or body.ends_with("`") or runs.any(run => run.size == ticks.size) { return none }
  is_padded = body.starts_with(" ") and body.ends_with(" ") and body != " ".repeat(body.size)
  if is_padded { body[1..body.size - 1] } else { body }
}

test "checked inline code fails just if Markdown wouldn't show the sample, apart from spaces" {
  span = Fence(presets.markdown_inline)
  for sample in joinings(5, ["é", "<b>", " ", "\t", "`", `\`, "\n", "\r", "\u{0}"]) {
    shown = only_span(span.encode(sample))
    if sample.size >= 2 and sample == " ".repeat(sample.size) {
      expect only_span(span.encode_checked(sample)) == " {sample} "
    } else if shown == sample {
      expect span.encode_checked(sample) == span.encode(sample)
    } else {
      expect span.encode_checked(sample) fails _
    }
  }
}
