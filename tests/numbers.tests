// Tries every form of numeric escape against the model, with numbers at the edges of each unit.

import quoting { CharRange, Digits, Escape, EscapeTable, Escaper, NumericEscape, Unit }
import ./escape_model { model_decode }
import ./helpers { joinings, real_decode }

const percent = NumericEscape {
  ranges: [CharRange { first: '%', last: '%' }],
  prefix: "%#",
  suffix: ";",
}

fn expect_as_model(take numeric: NumericEscape, bodies: [Text]) {
  table = EscapeTable { open: "é", numeric }
  escaper = Escaper(table)
  for body in bodies {
    expect real_decode(escaper, "é{body}") == model_decode(table, "é{body}")
  }
}

test "every form of number is read as the model reads it, whole or damaged" {
  (width, suffix) = each((some(u8(2)), ""), (some(u8(2)), ";"), (some(u8(3)), "1"), (none, ";g"))
  form = NumericEscape { ..percent, digits: each(Digits.all), width, suffix }
  expect_as_model(form, joinings(4, ["%", "%#", "%#0", "1", "8", "a", "F", "g", ";"]))
}

test "code points and surrogates are read as the model reads them" {
  edges = "0 7F 80 D7FF D800 DBFF DC00 DFFF E000 FFFF 10000 1DC00 10FFFF 110000 100000041"
  numbers = edges.words().map(digits => "%#{digits};")
  form = NumericEscape { ..percent, unit: each(Unit.all) }
  expect_as_model(form, joinings(3, numbers.map(number => number[..])))
}

test "sequences of UTF-8 are read as the model reads them" {
  edges = "7F 80 8F 90 9F A0 BF C1 C2 DF E0 ED EF F0 F4 F5 180"
  numbers = edges.words().map(digits => "%#{digits};")
  form = NumericEscape { ..percent, unit: :utf8 }
  expect_as_model(form, joinings(4, numbers.map(number => number[..])))
}

test "a number that begins with the closing delimiter is read as the model reads it" {
  (prefix, width) = each(("%", some(u8(2))), ("%#", some(u8(2))), ("%", none), ("%#", none))
  escapes: List<Escape> = [Escape { char: '%', spelling: "%g%" }]
  numeric = NumericEscape { ..percent, prefix, width, unit: :utf8 }
  table = EscapeTable { close: "%", escapes, numeric }
  escaper = Escaper(table)
  for input in joinings(5, ["%", "#", "g", "1", "C3", ";"]) {
    expect real_decode(escaper, input) == model_decode(table, input)
  }
}
