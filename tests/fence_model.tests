// A slow decoder of fences that works straight from a table, and shares no code with the package.

import quoting { Fault, FenceTable }
import ./helpers { Decoded }

// Writes out each fence of the family that could fit, and tries the longest first.
pub fn model_unfence(table: FenceTable, input: Str) -> Decoded {
  boundaries = List.filled_by(input.size + 1, at => at).filter(at => input.is_boundary(at))
  var matched: Size = 0
  for extra in reverse 0..=input.size {
    marks = "{Char(table.mark)}".repeat(table.min_marks + extra)
    opening = table.open_before + marks + table.open_after
    closing = table.close_before + marks + table.close_after
    matched = max(matched, boundaries.last_where(at => opening.starts_with(input[..at])) else 0)
    rest = input.strip_prefix(opening) else continue
    (body, some(after)) =
      rest.cut_text(closing) else return :fault(Fault { at: input.size, reason: :not_closed })

    if after != "" {
      return :fault(Fault { at: input.size - after.size, reason: :trailing_text })
    }

    pad = table.padding.map(byte => "{Char(byte)}") else ""
    return :text(body.strip_prefix(pad)?.strip_suffix(pad) else body)
  }

  :fault(Fault { at: matched, reason: :not_opened })
}
