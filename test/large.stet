// Runs large, awkward texts through the built package. Each takes well under a second, and would
// take hours if the work grew with the square of its size, so the limit needn't be a close one.

import quoting { Escaper, Fence, FenceTable }
import quoting/presets

const size = 8_000_000
const time_limit = 60s

fn repeated(part: Str) -> Text { part.repeat(size / part.size) }

fn timed(name: Str, round_trip: fn() -> Bool) -> Bool {
  start = Clock.monotonic()
  is_right = round_trip()
  elapsed = Clock.monotonic() - start
  Console.print("{name}: {if is_right { "right" } else { "WRONG" }} in {elapsed.ms()} ms")
  is_right and elapsed < time_limit
}

fn escapes(name: Str, escaper: Escaper, text: Str) -> Bool {
  timed(name, () => (escaper.decode(escaper.encode(text)) == text) catch _ { false })
}

fn fences(name: Str, fence: Fence, text: Str) -> Bool {
  timed(name, () => (fence.decode(fence.encode(text)) == text) catch _ { false })
}

// Reading one field mustn't cost anything for the fields after it.
fn reads_fields(csv: Escaper, row: Str) -> Bool {
  var at: Size = 0
  while at < row.size {
    (field, end) = csv.decode_at(row, at) catch _ { return false }
    if field != "a" { return false }
    at = end + 1
  }

  true
}

fn main() -> u8 {
  json = Escaper(presets.json)
  csv = Escaper(presets.csv)
  url = Escaper(presets.url_component)
  block = Fence(presets.markdown_block())
  span = Fence(FenceTable { mark: '`', padding: ' ' })
  prose = repeated("The café's sign said \"closed\", so we went on to the next one.\n")

  // Each line falls just short of the closing fence, which is as long as it can be.
  near_misses = repeated("`".repeat(size / 4) + "\n")
  growing_runs = List.filled_by(4000, count => "`".repeat(count)).join("\n")
  row = repeated(`"a",`)
  results = [
    escapes("JSON, nothing to escape", json, repeated("é and e")),
    escapes("JSON, prose", json, prose),
    escapes("JSON, all spellings", json, repeated("\\\"\n")),
    escapes("JSON, all numbers", json, repeated("\u{1}")),
    escapes("CSV, all quotes", csv, repeated(`"`)),
    escapes("URL, prose", url, prose),
    escapes("URL, all emoji", url, repeated("😀")),
    timed("CSV, many fields", () => reads_fields(csv, row)),
    fences("block, prose", block, prose),
    fences("block, near misses", block, near_misses),
    fences("block, growing runs", block, growing_runs),
    fences("span, near misses", span, near_misses),
    fences("span, all marks", span, repeated("`")),
  ]

  if results.all(passed => passed) { 0 } else { 1 }
}
