// Compares both checked encodings with a slow model, which lists every place that a table rules
// out.

import quoting { CharRange, EscapeTable, Escaper, Fence, FenceTable, Unencodable }
import quoting/presets
import ./helpers { joinings }

type Checked = text(Text) | failed(Unencodable)

fn forbidden_places(texts: [Text], ranges: [CharRange], text: Str) -> List<Unencodable> {
  var places = List<Unencodable>(), at: Size = 0
  if texts.any(whole => whole == text) { places.push(Unencodable { at, reason: :forbidden_text }) }
  for char in text.chars {
    if ranges.any(range => range.first <= char <= range.last) {
      places.push(Unencodable { at, reason: :forbidden_char(char) })
    }

    at += char.utf8_size()
  }

  places
}

// The places are listed in the order that settles a tie, and the sort is stable.
fn model_result(places: [Unencodable], encoded: Str) -> Checked {
  if places.sorted_by(place => place.at).first() is some(first) {
    :failed(first)
  } else {
    :text(encoded)
  }
}

// The table's mark is `#`, and it has no `open_before`, so the output begins with its marks.
fn model_fence(table: FenceTable, encoded: Str, text: Str) -> Checked {
  var places = forbidden_places(table.forbidden_texts, table.forbidden_chars, text)
  if table.max_marks is some(limit) and encoded.bytes.skip(0, "#") > limit {
    for at in 0..text.size {
      if text.bytes[at..].starts_with("#".repeat(limit)) {
        places.push(Unencodable { at, reason: :too_many_marks })
      }
    }
  }

  model_result(places, encoded)
}

fn range(first: Char, last: Char) -> CharRange { CharRange { first, last } }

fn small_bans() -> List<(List<Text>, List<CharRange>)> {
  texts: List<List<Text>> = [[], [""], ["##", "é\"", "#\"#"]]
  ranges: List<List<CharRange>> = [
    [],
    [range('#', '#')],
    [range('é', 'é'), range('"', '"')],
    [range('~', '😀'), range('é', 'ÿ')],
  ]

  texts.flat_map(forbidden => ranges.map(chars => (forbidden, chars)))
}

test "an Escaper fails just where the model does, and otherwise ignores what's forbidden" {
  plain = each(presets.csv, presets.url_component)
  unchecked = Escaper(plain)
  texts = joinings(4, ["#", "\"", "é", "è", " "])
  for (forbidden_texts, forbidden_chars) in small_bans() {
    escaper = Escaper(EscapeTable { ..plain, forbidden_texts, forbidden_chars })
    for text in texts {
      encoded = unchecked.encode(text)
      checked = Checked.text(escaper.encode_checked(text)) catch why { Checked.failed(why) }
      expect checked
        == model_result(forbidden_places(forbidden_texts, forbidden_chars, text), encoded)
      expect escaper.encode(text) == encoded
      expect escaper.decode(encoded) == text
    }
  }
}

test "a Fence fails just where the model does, and otherwise ignores what's forbidden" {
  plain = each(
    FenceTable { mark: '#', min_marks: 0, open_after: `"`, close_before: `"` },
    FenceTable { mark: '#', min_marks: 0, close_before: `"`, padding: ' ' },
    FenceTable { mark: '#', min_marks: 2, padding: ' ' },
  )

  unchecked = Fence(plain)
  texts = joinings(5, ["#", "\"", "é", " "])
  limits: List<Size?> = [none, max(plain.min_marks, 1), 3]
  for (forbidden_texts, forbidden_chars) in small_bans() {
    for max_marks in limits {
      table = FenceTable { ..plain, forbidden_texts, forbidden_chars, max_marks }
      fence = Fence(table)
      for text in texts {
        encoded = unchecked.encode(text)
        checked = Checked.text(fence.encode_checked(text)) catch why { Checked.failed(why) }
        expect checked == model_fence(table, encoded, text)
        expect fence.encode(text) == encoded
        expect fence.decode(encoded) == text
      }
    }
  }
}
