import quoting { CharRange, Escape, EscapeTable, Escaper, Fault, NumericEscape, Unit }

fn escape(char: Char, spelling: Str) -> Escape { Escape { char, spelling } }

fn quoted_by(close: Str, take escapes: List<Escape>) -> EscapeTable {
  EscapeTable { open: "<é<", close, escapes }
}

const backslashes = EscapeTable {
  open: `"`,
  close: `"`,
  escapes: [escape('"', `\"`), escape('\\', `\\`), escape('\n', `\n`), escape('€', `\euro`)],
  aliases: [escape('/', `\/`)],
}

const doubling = EscapeTable { open: "'", close: "'", escapes: [escape('\'', "''")] }
const entities = EscapeTable { escapes: [escape('&', "&amp;"), escape('<', "&lt;")] }

test "only the table's characters are escaped" {
  expect Escaper(backslashes).encode("a\"é/\n€\\") == `"a\"é/\n\euro\\"`
  expect Escaper(doubling).encode("'it's'") == "'''it''s'''"
  expect Escaper(doubling).encode("") == "''"
  expect Escaper(entities).encode("<&lt;") == "&lt;&amp;lt;"
}

test "decoding undoes encoding" (text: Text) {
  escaper = Escaper(each(backslashes, with_octal, doubling, entities, EscapeTable {}))
  expect escaper.decode(escaper.encode(text)) == text
}

test "an alias is read" { expect Escaper(backslashes).decode(`"\//"`) == "//" }

test "quotations can be written into a line, and read from it one at a time" {
  escaper = Escaper(doubling)
  var line = "é="
  escaper.encode_into(edit line, "a','")
  line.add(",")
  escaper.encode_into(edit line, "")
  expect line == "é='a'',''',''"
  expect escaper.decode_at(line, 3) == ("a','", 11)
  expect escaper.decode_at(line, 12) == ("", 14)
  expect escaper.decode_at(line, 11) fails Fault { at: 11, reason: :not_opened }
}

test "a malformed quotation is reported at its first fault" {
  escaper = Escaper(backslashes)
  expect escaper.decode("") fails Fault { at: 0, reason: :not_opened }
  expect escaper.decode(`"é\"`) fails Fault { at: 5, reason: :not_closed }
  expect escaper.decode(`"é€\q`) fails Fault { at: 3, reason: :unescaped('€') }
  expect escaper.decode(`"é\q€`) fails Fault { at: 3, reason: :bad_escape }
  expect escaper.decode(`"\eur`) fails Fault { at: 1, reason: :bad_escape }
  expect escaper.decode(`"a"\q`) fails Fault { at: 3, reason: :trailing_text }
  expect Escaper(entities).decode("a<b") fails Fault { at: 1, reason: :unescaped('<') }
}

test "content may begin or end with part of a long delimiter" {
  escaper = Escaper(quoted_by("-->", [escape('-', "%d"), escape('%', "%p")]))
  expect escaper.encode("->--") == "<é<%d>%d%d-->"
  expect escaper.decode("<é<%d>%d%d-->") == "->--"
  expect escaper.decode("<é<a--") fails Fault { at: 5, reason: :unescaped('-') }
  expect escaper.decode("<è<-->") fails Fault { at: 1, reason: :not_opened }
}

test "a table that would break a promise is refused" {
  expect Escaper(quoted_by(">", [escape('%', "%%")])) fails :unescapable_delimiter('>')
  expect Escaper(quoted_by(">", [escape('>', "%g")])) fails :imitable_escape("%g")
  expect Escaper(quoted_by(">", [escape('>', ">")])) fails :hidden_delimiter(">")
  expect Escaper(quoted_by(">>>", [escape('>', ">>")])) fails :hidden_delimiter(">>")
  expect Escaper(quoted_by("", [escape('%', "%a"), escape('%', "%b")])) fails :spelled_twice('%')
}

test "an escape may be repeated exactly" {
  repeats = EscapeTable { escapes: entities.escapes + entities.escapes, aliases: entities.escapes }
  expect Escaper(repeats).encode("<&") == "&lt;&amp;"
}

test "an alias is refused if it's ambiguous, or if content could imitate it" {
  expect Escaper(EscapeTable {
    ..entities,
    aliases: [escape('"', "&amp")],
  }) fails :ambiguous_spellings("&amp", "&amp;")

  expect Escaper(EscapeTable { ..entities, aliases: [escape('"', "quot")] }) fails :imitable_escape(
    "quot"
  )
}

const octal = NumericEscape {
  ranges: [CharRange { first: '\u{0}', last: '\u{1f}' }, CharRange { first: 'é', last: '😀' }],
  prefix: `\`,
  digits: :octal,
  width: 3,
  unit: :utf8,
}

const with_octal = EscapeTable { ..backslashes, numeric: octal }

test "a number is written only for a character that has no spelling" {
  expect Escaper(with_octal).encode("\n\t1è€é") == `"\n\0111è\euro\303\251"`
}

test "a number is read for any character" {
  expect Escaper(with_octal).decode(`"\101\012\042\303\2511"`) == "A\n\"é1"
}

test "a faulty number is reported where its character begins" {
  escaper = Escaper(with_octal)
  expect escaper.decode(`"a\018"`) fails Fault { at: 2, reason: :bad_escape }
  expect escaper.decode(`"a\8"`) fails Fault { at: 2, reason: :bad_escape }
  expect escaper.decode(`"a\303\q"`) fails Fault { at: 2, reason: :not_a_character }
  expect escaper.decode(`"aé"`) fails Fault { at: 2, reason: :unescaped('é') }
}

test "an escape that begins with the closing delimiter wins, once it's whole or has a digit" {
  expect Escaper(doubling).decode_at("'a''b'", 0) == ("a'b", 6)

  escaper = Escaper(EscapeTable {
    ..doubling,
    escapes: [escape('\'', "'q'")],
    numeric: NumericEscape { ..octal, prefix: "'" },
  })

  expect escaper.decode("'a'q") fails Fault { at: 3, reason: :trailing_text }
  expect escaper.decode("'a'8") fails Fault { at: 3, reason: :trailing_text }
  expect escaper.decode("'a'7") fails Fault { at: 2, reason: :bad_escape }
}

test "a numeric escape has to stand apart from content, spellings and the delimiter" {
  expect Escaper(EscapeTable { numeric: octal }) fails :imitable_escape(`\`)
  expect Escaper(EscapeTable {
    ..with_octal,
    aliases: [escape('\u{0}', `\0`)],
  }) fails :ambiguous_with_number(`\0`)

  expect Escaper(EscapeTable {
    ..backslashes,
    numeric: NumericEscape { ..octal, prefix: `\nu` },
  }) fails :ambiguous_with_number(`\n`)

  expect Escaper(EscapeTable { ..with_octal, close: `\7` }) fails :hidden_delimiter(`\`)
}

test "a width that's too narrow is refused for a number that the table has" {
  (unit, width, char, numbers) =
    each((Unit.utf8, u8(2), 'é', [0xc3, 0xa9]), (Unit.utf16, u8(4), '😀', [0xd83d, 0xde00]))

  ranges: List<CharRange> = [CharRange { first: char, last: char }]
  numeric = NumericEscape { ranges, prefix: `\`, digits: :decimal, width, unit }
  expect Escaper(EscapeTable { ..backslashes, numeric }) fails :too_few_digits(number)
    and numbers.has(number)
}
