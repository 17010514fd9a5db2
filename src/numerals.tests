fn written(numerals: Numerals, number: Size) -> Text {
  var out = ""
  numerals.write(edit out, number)
  out
}

test "a number is padded to the width, if there is one" {
  expect written(Numerals(`\`, "", :octal, 3, 255), 27) == `\033`
  expect written(Numerals("%", "", :upper_hex, 2, 255), 255) == "%FF"
  expect written(Numerals(`\u{`, "}", :lower_hex, none, 255), 171) == `\u{ab}`
  expect written(Numerals("&#", ";", :decimal, none, 255), 0) == "&#0;"
}

test "a fixed width takes exactly that many digits, in either case" {
  numerals = Numerals("%", "", :upper_hex, 2, 255)
  expect numerals.read("a%fF0", 1) == (255, 4)
  expect numerals.read(each("%f", "%fg", "%+f", "ff", ""), 0) is none
}

test "a number with no width runs to its suffix" {
  numerals = Numerals("&#", ";", :decimal, none, 255)
  expect numerals.read("&#0000000000000000000000065;1", 0) == (65, 28)
  expect numerals.read("&#18446744073709551681;", 0) is some((number, 23)) and number > 0x10_ffff
  expect numerals.read(each("&#;", "&#65", "&#6a;"), 0) is none
}

test "a number reads back, even if a digit follows it" (number: u32, digits: Digits) {
  numerals = Numerals("#", ";", digits, each(none, some(u8(11)), some(u8(255))), number)
  text = written(numerals, number)
  expect numerals.read(text + "1", 0) == (Int(number), text.size)
}

test "a form that wouldn't read back is refused" {
  expect Numerals("", ";", :decimal, none, 9) fails :empty_prefix
  expect Numerals(`\x`, each("", "f", "F;"), :lower_hex, none, 9) fails :endless_number
  expect Numerals(`\x`, "f", :decimal, none, 9) succeeds
  expect Numerals(`\x`, "", :lower_hex, 2, 256) fails :too_few_digits(256)
  expect Numerals(`\x`, "", :lower_hex, 0, 0) fails :too_few_digits(0)
}
