const everything = CharRange { first: '\u{0}', last: '\u{10ffff}' }

fn hex(unit: Unit) -> Numeric {
  Numeric(NumericEscape { ranges: [everything], prefix: "%", suffix: ";", unit })
}

fn written(numeric: Numeric, char: Char) -> Text {
  var out = ""
  numeric.write(edit out, char)
  out
}

test "each unit has its own numbers" {
  expect written(hex(:code_point), '😀') == "%1F600;"
  expect written(hex(:utf16), '😀') == "%D83D;%DE00;"
  expect written(hex(:utf16), '\u{ffff}') == "%FFFF;"
  expect written(hex(:utf8), '😀') == "%F0;%9F;%98;%80;"
  expect written(hex(:utf8), 'é') == "%C3;%A9;"
  expect written(hex(each(Unit.all)), '\u{7f}') == "%7F;"
}

test "the characters at the edges of each encoding read back" {
  numeric = hex(each(Unit.all))
  for char in "\u{0}\u{7f}\u{80}\u{7ff}\u{800}\u{d7ff}\u{e000}\u{ffff}\u{10000}\u{10ffff}".chars {
    text = written(numeric, char)
    expect numeric.read(text + text, 0) == (char, text.size)
  }
}

const no_character = Fault { at: 1, reason: :not_a_character }

test "a code point can't be a surrogate, or too large" {
  input = each("a%D800;", "a%D83D;%DE00;", "a%110000;", "a%100000041;", "a%10000000000000041;")
  expect hex(:code_point).read(input, 1) fails no_character
}

test "UTF-16 has no lone surrogates, and no number past FFFF" {
  input = each("a%D83D;", "a%D83D;%41;", "a%D83D;%D83D;", "a%D83D;%E000;", "a%DE00;", "a%1F600;")
  expect hex(:utf16).read(input, 1) fails no_character
}

test "UTF-8 can't be cut short, overlong, a surrogate or more than bytes" {
  input = each("a%C3;", "a%C3;%28;", "a%A9;%A9;", "a%C0;%A2;", "a%ED;%A0;%80;", "a%1C3;%A9;")
  expect hex(:utf8).read(input, 1) fails no_character
}

test "the width has to hold the numbers of every range" {
  two_digits = NumericEscape { ranges: [everything], prefix: "%", width: 2 }
  expect Numeric(two_digits) fails :too_few_digits(0x10_ffff)
  expect Numeric(NumericEscape { ..two_digits, unit: :utf16 }) fails :too_few_digits(0xdbff)
  expect Numeric(NumericEscape { ..two_digits, unit: :utf8 }) succeeds
  expect Numeric(NumericEscape {
    ..two_digits,
    ranges: [CharRange { first: 'a', last: 'ÿ' }],
  }) succeeds
}

test "a narrow number will do for narrow ranges, in any unit" {
  (digits, last, too_far) = each((Digits.octal, '?', '@'), (Digits.decimal, 'c', 'd'))
  form = NumericEscape { ranges: [], prefix: "%", digits, width: 2, unit: each(Unit.all) }
  expect Numeric(NumericEscape { ..form, ranges: [CharRange { first: ' ', last }] }) succeeds
  expect Numeric(NumericEscape {
    ..form,
    ranges: [CharRange { first: ' ', last: too_far }],
  }) fails :too_few_digits(number) and number == Int(too_far)
}

test "a range that runs backward is refused, since it would escape nothing" {
  ranges: List<CharRange> = [CharRange { first: 'z', last: 'a' }]
  expect Numeric(NumericEscape { ranges, prefix: "%", width: 2 }) fails :backward_range('z', 'a')
}
