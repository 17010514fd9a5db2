// Tables for some common formats, to use as they are or to start your own from.

pub module

import ./quoting { CharRange, Escape, EscapeTable, FenceTable, NumericEscape, Refusal, RowTable }

const nul = CharRange { first: '\u{0}', last: '\u{0}' }
const line_feed = CharRange { first: '\n', last: '\n' }
const carriage_return = CharRange { first: '\r', last: '\r' }

// A JSON string (RFC 8259). A lone surrogate is a fault, since no Text can hold one.
pub const json: EscapeTable = EscapeTable {
  open: `"`,
  close: `"`,
  escapes: [
    Escape { char: '"', spelling: `\"` },
    Escape { char: '\\', spelling: `\\` },
    Escape { char: '\u{8}', spelling: `\b` },
    Escape { char: '\u{c}', spelling: `\f` },
    Escape { char: '\n', spelling: `\n` },
    Escape { char: '\r', spelling: `\r` },
    Escape { char: '\t', spelling: `\t` },
  ],
  aliases: [Escape { char: '/', spelling: `\/` }],
  numeric: NumericEscape {
    ranges: [CharRange { first: '\u{0}', last: '\u{1f}' }],
    prefix: `\u`,
    digits: :lower_hex,
    width: 4,
    unit: :utf16,
  },
}

// A quoted CSV field (RFC 4180).
pub const csv: EscapeTable = EscapeTable {
  open: `"`,
  close: `"`,
  escapes: [Escape { char: '"', spelling: `""` }],
}

// One word for a POSIX shell, in single quotes. No shell word can hold U+0000. Without its quotes,
// a shell would expand or run what's in a word, and drop an empty one.
pub const shell: EscapeTable = EscapeTable {
  open: "'",
  close: "'",
  escapes: [Escape { char: '\'', spelling: `'\''` }],
  forbidden_chars: [nul],
  must_be_quoted: true,
}

// A value in a URL's query, with all but the unreserved characters of RFC 3986 escaped. For a
// segment of its path, use `url_segment`.
pub const url_component: EscapeTable = EscapeTable {
  numeric: NumericEscape {
    ranges: [
      CharRange { first: '\u{0}', last: ',' },
      CharRange { first: '/', last: '/' },
      CharRange { first: ':', last: '@' },
      CharRange { first: '[', last: '^' },
      CharRange { first: '`', last: '`' },
      CharRange { first: '{', last: '}' },
      CharRange { first: '\u{7f}', last: '\u{10ffff}' },
    ],
    prefix: "%",
    width: 2,
    unit: :utf8,
  },
}

// A segment of a URL's path. `.` and `..` would change which path it is, and no escape mends that,
// since browsers treat `%2E%2E` the same way. With an empty one, `/users//profile` is often taken
// for another path too.
pub const url_segment: EscapeTable = EscapeTable {
  ..url_component,
  forbidden_texts: ["", ".", ".."],
}

// A Markdown code block, to be put on lines of its own and not indented. The newline before the
// closing fence is always added, so content that ends with one shows a blank last line. Markdown
// replaces U+0000, and doesn't keep the kind of a line's ending.
//
// Use it to decode only the blocks that it wrote. It isn't a Markdown parser, and misreads others,
// such as one with no lines, or one with a line that only begins like the closing fence.
pub fn markdown_block(language: Str = "") -> FenceTable fails Refusal {
  // Markdown would show whatever follows the break as part of the content.
  if language.has('\n') or language.has('\r') { fail :line_break_in_language }
  FenceTable {
    mark: '`',
    min_marks: 3,
    open_after: "{language}\n",
    close_before: "\n",
    forbidden_chars: [nul, carriage_return],
  }
}

// Markdown's inline code. That can't be empty, and Markdown replaces U+0000. A line break becomes a
// space, or ends the paragraph and lets the rest of the text out. Markdown keeps the padding of a
// text that's only two or more spaces, and so shows two more.
pub const markdown_inline: FenceTable = FenceTable {
  mark: '`',
  padding: ' ',
  forbidden_texts: [""],
  forbidden_chars: [nul, line_feed, carriage_return],
}

// A raw string in Rust. Rust's own compiler takes at most 255 marks. It silently turns CR LF into
// LF, and rejects any other carriage return. By default, it also rejects the characters that embed,
// override or isolate a direction of text.
pub const rust_raw: FenceTable = FenceTable {
  mark: '#',
  min_marks: 0,
  open_before: "r",
  open_after: `"`,
  close_before: `"`,
  forbidden_chars: [
    carriage_return,
    CharRange { first: '\u{202a}', last: '\u{202e}' },
    CharRange { first: '\u{2066}', last: '\u{2069}' },
  ],
  max_marks: 255,
}

// Rows of CSV (RFC 4180), with quotes only where they're needed. LF alone is also read as an
// ending, and a byte order mark is skipped.
pub const csv_rows: RowTable = RowTable {
  fields: csv,
  separator: ',',
  ending: "\r\n",
  other_endings: ["\n"],
  quoting: :when_needed,
  skips_byte_order_mark: true,
}

// Rows of tab-separated values, which have escapes and no quotes. CR LF is also read as an ending,
// and a byte order mark is skipped. For a spreadsheet's file, use `spreadsheet_tsv_rows`.
pub const tsv_rows: RowTable = RowTable {
  fields: EscapeTable {
    escapes: [
      Escape { char: '\\', spelling: `\\` },
      Escape { char: '\t', spelling: `\t` },
      Escape { char: '\n', spelling: `\n` },
      Escape { char: '\r', spelling: `\r` },
    ],
  },
  separator: '\t',
  ending: "\n",
  other_endings: ["\r\n"],
  skips_byte_order_mark: true,
}

// Rows of a spreadsheet's kind of tab-separated values, which are CSV's with a tab for the comma.
// The input can't tell this kind from `tsv_rows`, and the wrong one may misread it with no fault.
pub const spreadsheet_tsv_rows: RowTable = RowTable { ..csv_rows, separator: '\t' }
