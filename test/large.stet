// Runs large, awkward texts and malformed inputs through the built package.

import quoting {
  CharRange, EscapeTable, Escaper, Fault, Fence, FenceTable, NumericEscape, Reason, Restriction,
  Unencodable,
}
import quoting/presets
import ./timing { fails_with, repeated, size, timed }

fn escapes(name: Str, escaper: Escaper, text: Str) -> Bool {
  timed(name, () => (escaper.decode(escaper.encode(text)) == text) catch _ { false })
}

fn fences(name: Str, fence: Fence, text: Str) -> Bool {
  timed(name, () => (fence.decode(fence.encode(text)) == text) catch _ { false })
}

// Reading one field mustn't cost anything for the fields after it.
fn reads_fields(csv: Escaper, row: Str) -> Bool {
  var at: Size = 0
  while at < row.size {
    (field, end) = csv.decode_at(row, at) catch _ { return false }
    if field != "a" { return false }
    at = end + 1
  }

  true
}

// Nor may writing or reading one fenced text cost anything for those around it.
fn writes_and_reads_many(fence: Fence) -> Bool {
  var page = "", at: Size = 0
  while page.size < size { fence.encode_into(edit page, "a") }
  while at < page.size {
    (text, end) = fence.decode_at(page, at) catch _ { return false }
    if text != "a" { return false }
    at = end
  }

  true
}

fn writes_fields(csv: Escaper, expected: Str) -> Bool {
  var row = ""
  while row.size < expected.size {
    csv.encode_into(edit row, "a")
    row.add(",")
  }

  row == expected
}

fn awkward_texts_pass() -> Bool {
  json = Escaper(presets.json)
  csv = Escaper(presets.csv)
  url = Escaper(presets.url_component)
  block = Fence(presets.markdown_block())
  span = Fence(presets.markdown_inline)
  prose = repeated("The café's sign said \"closed\", so we went on to the next one.\n")

  // Each line falls just short of the closing fence, which is as long as it can be.
  near_misses = repeated("`".repeat(size / 4) + "\n")
  growing_runs = List.filled_by(4000, count => "`".repeat(count)).join("\n")
  row = repeated(`"a",`)
  results = [
    escapes("JSON, nothing to escape", json, repeated("é and e")),
    escapes("JSON, prose", json, prose),
    escapes("JSON, all spellings", json, repeated("\\\"\n")),
    escapes("JSON, all numbers", json, repeated("\u{1}")),
    escapes("CSV, all quotes", csv, repeated(`"`)),
    escapes("URL, prose", url, prose),
    escapes("URL, all emoji", url, repeated("😀")),
    timed("CSV, reading many fields", () => reads_fields(csv, row)),
    timed("CSV, writing many fields", () => writes_fields(csv, row)),
    timed("block, many of them", () => writes_and_reads_many(block)),
    fences("block, prose", block, prose),
    fences("block, near misses", block, near_misses),
    fences("block, growing runs", block, growing_runs),
    fences("span, near misses", span, near_misses),
    fences("span, all marks", span, repeated("`")),
  ]

  results.all(passed => passed)
}

// The fault has to be found between `before` and `after`.
fn rejects(
  name: Str,
  decode: fn(Str) -> Text fails Fault,
  before: Str,
  after: Str,
  reason: Reason,
) -> Bool {
  input = before + after
  fails_with(name, Fault { at: before.size, reason }, () => decode(input))
}

fn malformed_escapes_pass() -> Bool {
  json = Escaper(presets.json)
  csv = Escaper(presets.csv)
  numbers = Escaper(EscapeTable {
    numeric: NumericEscape {
      ranges: [CharRange { first: '&', last: '&' }],
      prefix: "&#",
      suffix: ";",
      unit: :utf8,
    },
  })

  zeros = repeated("0")
  results = [
    rejects(
      "JSON, never closed",
      input => json.decode(input),
      `"` + repeated(`\"`),
      "",
      :not_closed,
    ),
    rejects(
      "JSON, a late fault",
      input => json.decode(input),
      `"` + repeated(`\u00e9`),
      `\q"`,
      :bad_escape,
    ),
    rejects(
      "JSON, lone surrogates",
      input => json.decode(input),
      `"`,
      repeated(`\ud83d`),
      :not_a_character,
    ),
    rejects("CSV, never closed", input => csv.decode(input), `"` + repeated(`""`), "", :not_closed),
    rejects("an endless number", input => numbers.decode(input), "a", "&#{zeros}", :bad_escape),
    rejects(
      "a huge number",
      input => numbers.decode(input),
      "a",
      "&#{repeated("9")};",
      :not_a_character,
    ),
    rejects(
      "an endless second number",
      input => numbers.decode(input),
      "a",
      "&#C3;&#{zeros}",
      :not_a_character,
    ),
    rejects(
      "a fault after leading zeros",
      input => numbers.decode(input),
      "&#{zeros}41;",
      "&",
      :bad_escape,
    ),
  ]

  results.all(passed => passed)
}

fn malformed_fences_pass() -> Bool {
  block = Fence(presets.markdown_block())
  tag = Fence(FenceTable { mark: '=', open_before: "<", close_after: ">", padding: ' ' })
  ticks = "`".repeat(size / 4)
  marks = "=".repeat(size / 4)
  short_lines = repeated(ticks[1..] + "\n")
  results = [
    rejects("block, endless opening", input => block.decode(input), repeated("`"), "", :not_opened),
    rejects(
      "block, each line a mark short",
      input => block.decode(input),
      "{ticks}\n{short_lines}",
      "",
      :not_closed,
    ),

    // Nearly all of the closing fence matches at each of these marks.
    rejects(
      "tag, endless closing",
      input => tag.decode(input),
      "<{marks} {repeated("=")}",
      "",
      :not_closed,
    ),
    rejects(
      "tag, text after a long closing",
      input => tag.decode(input),
      "<{marks} {repeated("=")}>",
      "a",
      :trailing_text,
    ),
  ]

  results.all(passed => passed)
}

// The text has to be ruled out between `before` and `after`.
fn rules_out(
  name: Str,
  encode: fn(Str) -> Text fails Unencodable,
  before: Str,
  after: Str,
  reason: Restriction,
) -> Bool {
  text = before + after
  fails_with(name, Unencodable { at: before.size, reason }, () => encode(text))
}

fn checked_texts_pass() -> Bool {
  segment = Escaper(presets.url_segment)
  raw = Fence(presets.rust_raw)
  span = Fence(presets.markdown_inline)
  no_emoji = Escaper(EscapeTable {
    ..presets.json,
    forbidden_chars: [CharRange { first: '😀', last: '🙏' }],
  })

  roomy = Fence(FenceTable { ..presets.rust_raw, max_marks: size / 4 })
  dots = repeated(".")

  // Each run falls just short of the limit.
  near_misses = repeated(`"` + "#".repeat(254))
  long_misses = repeated(`"` + "#".repeat(size / 4 - 1))
  results = [
    timed("checked segment, all dots", () => (segment.encode_checked(dots) == dots) catch _ {
      false
    }),
    timed(
      "checked raw string, near misses",
      () => (raw.encode_checked(near_misses) == raw.encode(near_misses)) catch _ { false },
    ),
    rules_out(
      "checked JSON, a late emoji",
      text => no_emoji.encode_checked(text),
      repeated("é\n"),
      "😀",
      :forbidden_char('😀'),
    ),
    rules_out(
      "checked raw string, a late CR",
      text => raw.encode_checked(text),
      near_misses,
      "\r",
      :forbidden_char('\r'),
    ),
    rules_out(
      "checked raw string, a late override",
      text => raw.encode_checked(text),
      repeated("\u{202f}"),
      "\u{202e}",
      :forbidden_char('\u{202e}'),
    ),
    rules_out(
      "checked raw string, a late run",
      text => raw.encode_checked(text),
      near_misses + `"`,
      repeated("#"),
      :too_many_marks,
    ),
    rules_out(
      "checked span, a late LF",
      text => span.encode_checked(text),
      repeated("é` "),
      "\n",
      :forbidden_char('\n'),
    ),
    rules_out(
      "checked fence, a high limit",
      text => roomy.encode_checked(text),
      long_misses + `"`,
      repeated("#"),
      :too_many_marks,
    ),
  ]

  results.all(passed => passed)
}

fn main() -> u8 {
  results = [
    awkward_texts_pass(),
    checked_texts_pass(),
    malformed_escapes_pass(),
    malformed_fences_pass(),
  ]
  if results.all(passed => passed) { 0 } else { 1 }
}
