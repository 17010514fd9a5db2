fn escape(char: Char, spelling: Str) -> Escape { Escape { char, spelling } }

test "spellings of different sizes are read where they begin" {
  spellings = Spellings([escape('&', "&amp;"), escape('<', "&lt;"), escape('>', "&gt;")])
  expect spellings.read("a&lt;&amp;", 1) == ('<', 5)
  expect spellings.read("a&lt;&amp;", 5) == ('&', 10)
  expect spellings.read("a&lt;&amp;", each(0, 2, 10)) is none
  expect spellings.read("&amp", 0) is none
}

test "a spelling can't be empty" {
  expect Spellings([escape('a', "")]) fails :empty_spelling('a')
}

test "two characters can't share a spelling, but an escape may be repeated" {
  expect Spellings([escape('a', "%x"), escape('b', "%x")]) fails :ambiguous_spellings("%x", "%x")
  expect Spellings([escape('a', "%x"), escape('a', "%x")]) succeeds
}

test "a spelling can't begin another, in either order" {
  short = escape('a', "%é")
  long = escape('b', "%éé")
  expect Spellings([short, long]) fails :ambiguous_spellings("%é", "%éé")
  expect Spellings([long, short]) fails :ambiguous_spellings("%é", "%éé")
}
