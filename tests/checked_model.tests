// A slow model of both checked encodings, which lists every place that a table rules out.

import quoting { CharRange, FenceTable, Unencodable }

pub type Checked = text(Text) | failed(Unencodable)

pub fn forbidden_places(texts: [Text], ranges: [CharRange], text: Str) -> List<Unencodable> {
  var places = List<Unencodable>(), at: Size = 0
  if texts.any(whole => whole == text) { places.push(Unencodable { at, reason: :forbidden_text }) }
  for char in text.chars {
    if ranges.any(range => range.first <= char <= range.last) {
      places.push(Unencodable { at, reason: :forbidden_char(char) })
    }

    at += char.utf8_size()
  }

  places
}

// The places are listed in the order that settles a tie, and the sort is stable.
pub fn model_result(places: [Unencodable], encoded: Str) -> Checked {
  if places.sorted_by(place => place.at).first() is some(first) {
    :failed(first)
  } else {
    :text(encoded)
  }
}

// The table's mark is `#`, and it has no `open_before`, so the output begins with its marks.
pub fn model_fence(table: FenceTable, encoded: Str, text: Str) -> Checked {
  var places = forbidden_places(table.forbidden_texts, table.forbidden_chars, text)
  if table.max_marks is some(limit) and encoded.bytes.skip(0, "#") > limit {
    for at in 0..text.size {
      if text.bytes[at..].starts_with("#".repeat(limit)) {
        places.push(Unencodable { at, reason: :too_many_marks })
      }
    }
  }

  model_result(places, encoded)
}
