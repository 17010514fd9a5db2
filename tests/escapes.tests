import quoting { Escape, EscapeTable, Escaper, Fault }

fn escape(char: Char, spelling: Str) -> Escape { Escape { char, spelling } }

fn quoted_by(close: Str, take escapes: List<Escape>) -> EscapeTable {
  EscapeTable { open: "<é<", close, escapes }
}

const backslashes = EscapeTable {
  open: `"`,
  close: `"`,
  escapes: [escape('"', `\"`), escape('\\', `\\`), escape('\n', `\n`), escape('€', `\euro`)],
  aliases: [escape('/', `\/`)],
}

const doubling = EscapeTable { open: "'", close: "'", escapes: [escape('\'', "''")] }
const entities = EscapeTable { escapes: [escape('&', "&amp;"), escape('<', "&lt;")] }

test "only the table's characters are escaped" {
  expect Escaper(backslashes).encode("a\"é/\n€\\") == `"a\"é/\n\euro\\"`
  expect Escaper(doubling).encode("'it's'") == "'''it''s'''"
  expect Escaper(doubling).encode("") == "''"
  expect Escaper(entities).encode("<&lt;") == "&lt;&amp;lt;"
}

test "decoding undoes encoding" (text: Text) {
  escaper = Escaper(each(backslashes, doubling, entities, EscapeTable {}))
  expect escaper.decode(escaper.encode(text)) == text
}

test "an alias is read" { expect Escaper(backslashes).decode(`"\//"`) == "//" }

test "quotations can be written into a line, and read from it one at a time" {
  escaper = Escaper(doubling)
  var line = "é="
  escaper.encode_into(edit line, "a','")
  line.add(",")
  escaper.encode_into(edit line, "")
  expect line == "é='a'',''',''"
  expect escaper.decode_at(line, 3) == ("a','", 11)
  expect escaper.decode_at(line, 12) == ("", 14)
  expect escaper.decode_at(line, 11) fails Fault { at: 11, reason: :not_opened }
}

test "a fault is reported where the first one is" {
  escaper = Escaper(backslashes)
  expect escaper.decode("") fails Fault { at: 0, reason: :not_opened }
  expect escaper.decode(`"é\"`) fails Fault { at: 5, reason: :not_closed }
  expect escaper.decode(`"é€\q`) fails Fault { at: 3, reason: :unescaped('€') }
  expect escaper.decode(`"é\q€`) fails Fault { at: 3, reason: :bad_escape }
  expect escaper.decode(`"\eur`) fails Fault { at: 1, reason: :bad_escape }
  expect escaper.decode(`"a"\q`) fails Fault { at: 3, reason: :trailing_text }
  expect Escaper(entities).decode("a<b") fails Fault { at: 1, reason: :unescaped('<') }
}

test "content may begin or end with part of a long delimiter" {
  escaper = Escaper(quoted_by("-->", [escape('-', "%d"), escape('%', "%p")]))
  expect escaper.encode("->--") == "<é<%d>%d%d-->"
  expect escaper.decode("<é<%d>%d%d-->") == "->--"
  expect escaper.decode("<é<a--") fails Fault { at: 5, reason: :unescaped('-') }
  expect escaper.decode("<è<-->") fails Fault { at: 1, reason: :not_opened }
}

test "a table that would break a promise is refused" {
  expect Escaper(quoted_by(">", [escape('%', "%%")])) fails :unescapable_delimiter('>')
  expect Escaper(quoted_by(">", [escape('>', "%g")])) fails :imitable_escape("%g")
  expect Escaper(quoted_by(">", [escape('>', ">")])) fails :hidden_delimiter(">")
  expect Escaper(quoted_by(">>>", [escape('>', ">>")])) fails :hidden_delimiter(">>")
  expect Escaper(quoted_by("", [escape('%', "%a"), escape('%', "%b")])) fails :spelled_twice('%')
}

test "an alias is held to the same rules" {
  expect Escaper(EscapeTable {
    ..entities,
    aliases: [escape('"', "&amp")],
  }) fails :ambiguous_spellings("&amp", "&amp;")

  expect Escaper(EscapeTable { ..entities, aliases: [escape('"', "quot")] }) fails :imitable_escape(
    "quot"
  )
}

test "a fault's message has its place and its reason" {
  expect "{Fault { at: 3, reason: :unescaped('\n') }}" == "at byte 3: U+000A has to be escaped"
}
