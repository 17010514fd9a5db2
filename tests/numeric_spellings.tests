// A spelling may look like a number, if it's the number of its own character.

import quoting { CharRange, Escape, EscapeTable, Escaper, NumericEscape }
import quoting/presets

fn html(apostrophe: Str) -> EscapeTable {
  EscapeTable {
    escapes: [Escape { char: '&', spelling: "&amp;" }, Escape { char: '\'', spelling: apostrophe }],
    numeric: NumericEscape {
      ranges: [CharRange { first: '\u{0}', last: '\u{1f}' }],
      prefix: "&#",
      suffix: ";",
      digits: :decimal,
    },
  }
}

test "the usual HTML table is accepted" {
  escaper = Escaper(html("&#39;"))
  expect escaper.encode("it's\t") == "it&#39;s&#9;"
  expect escaper.decode(each("&#39;", "&#039;")) == "'"
}

test "a spelling that's a number is written just as it was given" {
  less_than = Escape { char: '<', spelling: `\u003C` }
  json = Escaper(EscapeTable { ..presets.json, escapes: presets.json.escapes + [less_than] })
  expect json.encode("a<") == `"a\u003C"`
  expect Escaper(html("&#0039;")).encode("'") == "&#0039;"
}

test "any other spelling that begins as a number does is refused" {
  spelling = each("&#34;", "&#39", "&#39;x", "&#39;&#39;")
  expect Escaper(html(spelling)) fails :ambiguous_with_number(named) and named == spelling
}
