test "a range includes both of its ends, even across the end of ASCII" {
  set = CharSet(['"', '€'], [CharRange { first: '~', last: 'é' }])
  expect set.has(each('"', '€', '~', '\u{7f}', '\u{80}', 'é'))
  expect not set.has(each('a', '}', 'ê', '😀'))
}

test "the search passes over other characters of any size" {
  ascii_only = CharSet(['"'], [])
  expect ascii_only.find_or_end(`é€"x"`, 0) == 5
  expect ascii_only.find_or_end(`é€"x"`, 6) == 7
  expect ascii_only.find_or_end("é€", 0) == 5

  with_wide = CharSet(['"', '€'], [])
  expect with_wide.find_or_end(`aé€"`, 0) == 3
  expect with_wide.find_or_end(`aé€"`, 6) == 6
  expect with_wide.find_or_end("aé😀", 0) == 7
}

test "the search agrees with a look at each character" (
  chars: List<Char>,
  ranges: List<CharRange>,
  text: Text,
) {
  var expected = 0
  for char in text.chars {
    if chars.has(char) or ranges.any(range => range.first <= char and char <= range.last) { break }
    expected += char.utf8_size()
  }

  expect CharSet(chars, ranges).find_or_end(text, 0) == expected
}
