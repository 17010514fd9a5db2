// A spelling may look like a number, if it's the number of its own character.

import quoting { CharRange, Escape, EscapeTable, Escaper, NumericEscape, Unit }
import quoting/presets
import ./escape_model { clashes_with_number, model_decode }
import ./helpers { joinings, real_decode }

fn html(apostrophe: Str) -> EscapeTable {
  EscapeTable {
    escapes: [Escape { char: '&', spelling: "&amp;" }, Escape { char: '\'', spelling: apostrophe }],
    numeric: NumericEscape {
      ranges: [CharRange { first: '\u{0}', last: '\u{1f}' }],
      prefix: "&#",
      suffix: ";",
      digits: :decimal,
    },
  }
}

test "the usual HTML table is accepted" {
  escaper = Escaper(html("&#39;"))
  expect escaper.encode("it's\t") == "it&#39;s&#9;"
  expect escaper.decode(each("&#39;", "&#039;")) == "'"
}

test "a spelling that's a number is written just as it was given" {
  less_than = Escape { char: '<', spelling: `\u003C` }
  json = Escaper(EscapeTable { ..presets.json, escapes: presets.json.escapes + [less_than] })
  expect json.encode("a<") == `"a\u003C"`
  expect Escaper(html("&#0039;")).encode("'") == "&#0039;"
}

test "a spelling that begins as a number does is refused, unless it's just its own character's" {
  spelling = each("&#34;", "&#39", "&#39;x", "&#39;&#39;")
  expect Escaper(html(spelling)) fails :ambiguous_with_number(named) and named == spelling
}

// A table that's accepted has to read any mix of the escape, numbers and delimiters as the model
// does.
fn expect_safe(table: EscapeTable, escape: Escape) {
  escaper = Escaper(table)
  for text in joinings(3, ["{escape.char}", "%", "0", ";"]) {
    quoted = escaper.encode(text)
    expect escaper.decode(quoted) == text
    if table.close != "" {
      expect escaper.decode_at(quoted + ",", 0) == (text, quoted.size)
    }
  }

  for input in joinings(3, [escape.spelling[..], "%", "0", ";"]) {
    expect real_decode(escaper, input) == model_decode(table, input)
  }
}

test "a spelling or an alias is refused just if it clashes with a number, and is safe otherwise" {
  (width, suffix) = each((some(u8(2)), ""), (some(u8(4)), ";"), (none, ";"))
  ranges: List<CharRange> = [CharRange { first: '%', last: '%' }]
  numeric = NumericEscape { ranges, prefix: "%", suffix, width, unit: each(Unit.all) }
  base = EscapeTable { close: each("", "%"), numeric }

  // These make each character's numbers in every unit, and ones that are cut short or run on.
  digits = "3C 003c E9 00E9 C3 00C3 A9 00A9 D83D DE00 1F600"
  parts = digits.words().map(number => "%{number}{suffix}") + ["%3", ";"]
  var own_numbers = 0
  for spelling in joinings(2, parts.map(part => part[..])).filter(text => text.starts_with("%")) {
    for char in "<é😀".chars {
      escape = Escape { char, spelling }
      for table in [
        EscapeTable { ..base, escapes: [escape] },
        EscapeTable { ..base, aliases: [escape] },
      ] {
        if clashes_with_number(table, escape) {
          expect Escaper(table) fails :ambiguous_with_number(named) and named == spelling
        } else {
          own_numbers += 1
          expect_safe(table, escape)
        }
      }
    }
  }

  expect own_numbers >= 4  // In every form, `<` and `é` can each be a spelling and an alias.
}
