// What the scripts share to run large inputs. Each case takes about a second at most, and would
// take hours if the work grew with the square of its size, so the limit needn't be a close one.

pub const size = 8_000_000
const time_limit = 60s

pub fn repeated(part: Str) -> Text { part.repeat(size / part.size) }

pub fn timed(name: Str, run: fn() -> Bool) -> Bool {
  start = Clock.monotonic()
  is_right = run()
  elapsed = Clock.monotonic() - start
  Console.print("{name}: {if is_right { "right" } else { "WRONG" }} in {elapsed.ms()} ms")
  is_right and elapsed < time_limit
}

// The call has to fail, in time and just as expected.
pub fn fails_with<T, E: Equal>(name: Str, expected: E, run: fn() -> T fails E) -> Bool {
  timed(name, () => {
    _ = run() catch found { return found == expected }
    false
  })
}
