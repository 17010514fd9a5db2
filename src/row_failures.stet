// What's reported about rows that can't be written. Rows and fields count from 0 in each call.

import ./forbidden { Unencodable }

// The first row that can't be written.
pub data Unwritable { row: Size, reason: Obstacle }

pub type Obstacle =
  // No text stands for such a row, since an empty line is a row of one empty field.
  | no_fields
  // The checked encoding fails for this field. `why.at` counts bytes from the start of the field.
  | ruled_out(field: Size, why: Unencodable)

Obstacle is Shown {
  fn text(self) -> Text {
    match self {
      :no_fields => "there are no fields"
      :ruled_out(field, why) => "field {field}, {why}"
    }
  }
}

Unwritable is Shown {
  fn text(self) -> Text { "in row {@row}, {@reason}" }
}
