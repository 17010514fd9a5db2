// What's reported about rows that can't be written or read. Rows and fields count from 0 in each
// call.

import ./fault { Fault, Reason }
import ./forbidden { Unencodable }

// The first row that can't be written.
pub data Unwritable { row: Size, reason: Obstacle }

pub type Obstacle =
  // No text stands for such a row, since an empty line is a row of one empty field.
  | no_fields
  // The checked encoding fails for this field. `why.at` counts bytes from the start of the field.
  | ruled_out(field: Size, why: Unencodable)

Obstacle is Shown {
  fn text(self) -> Text {
    match self {
      :no_fields => "there are no fields"
      :ruled_out(field, why) => "field {field}, {why}"
    }
  }
}

Unwritable is Shown {
  fn text(self) -> Text { "in row {@row}, {@reason}" }
}

// The first fault in the input. `at` counts bytes from the start of the whole input.
pub data RowFault { at: Size, reason: Reason, row: Size, field: Size }

RowFault is Shown {
  fn text(self) -> Text {
    "in row {@row}, field {@field}, {Fault { at: @at, reason: @reason }}"
  }
}
