# quoting

This package puts any text inside another format, such as a JSON string, a CSV file, a shell command
or a Markdown code block, so that the text can't break out and can be read back exactly.

You describe a format as a *table* of plain data, or take one of the presets. From that one table,
you get both the writer and the reader. There are three kinds:

- An `Escaper` quotes a text, and escapes its special characters.
- A `Fence` leaves a text as it is, and wraps it in a fence that the text can't close.
- `Rows` writes and reads whole rows of fields, as in CSV.

A table that wouldn't be safe is refused with a reason, and malformed input is reported at its first
fault. Before you rely on a preset, read its [limits](#limits).

## Getting started

Add the package to your project with `stet add PATH/TO/THIS/FOLDER local/quoting`. Each example
below is a whole program, and demo/main.stet is another.

### Quote a text

```stet
import local/quoting { Escaper }
import local/quoting/presets

fn main() {
  json = Escaper(presets.json)
  quoted = json.encode(`say "hi"`)
  Console.print(quoted)  // "say \"hi\""
  Console.print(json.decode(quoted))  // say "hi"
  _ = json.decode(`"a\q"`) catch fault {
    Console.print("{fault}")  // at byte 2: unknown or malformed escape
  }

  shell = Escaper(presets.shell)
  Console.print(shell.encode_checked("it's"))  // 'it'\''s'
  _ = shell.encode_checked("a\u{0}b") catch why {
    Console.print("{why}")  // at byte 1: the format can't carry U+0000
  }
}
```

**Use `encode_checked` when another program will read the output,** such as a shell, a compiler or
a web server. Some formats can't carry every text. `encode_checked` fails for such a text, and
`encode` writes it anyway, which is fine if only this package will decode it.

### Wrap a text in a fence

```stet
import local/quoting { Fence }
import local/quoting/presets

fn main() {
  raw = Fence(presets.rust_raw)
  Console.print(raw.encode_checked(`C:\temp`))  // r"C:\temp"
  Console.print(raw.encode_checked(`href="#top"`))  // r##"href="#top""##
  Console.print(raw.decode(`r#"say "hi""#`))  // say "hi"
}
```

The fence repeats one character, its *mark*, until the text can't close it. In the same way,
`Fence(presets.markdown_block("md"))` puts four backticks around a sample that holds three.

### Write and read rows

```stet
import local/quoting { Rows }
import local/quoting/presets

fn main() {
  csv = Rows(presets.csv_rows)
  var text = csv.write([["id", "name"], ["12", "Smith, J"]])
  csv.append(edit text, ["13", "Ann"])
  Console.print(text.lines()[1])  // 12,"Smith, J"
  Console.print(csv.read(text)[1][1])  // Smith, J
  _ = csv.read("a,b\n\"c\"d") catch fault {
    Console.print("row {fault.row}, byte {fault.at}")  // row 1, byte 7
  }
}
```

### Describe a format of your own

```stet
import local/quoting { CharRange, Escape, EscapeTable, Escaper, NumericEscape }

fn main() {
  field = Escaper(EscapeTable {
    open: "[",
    close: "]",
    escapes: [Escape { char: ']', spelling: `\]` }, Escape { char: '\\', spelling: `\\` }],
    numeric: NumericEscape {
      ranges: [CharRange { first: '\u{0}', last: '\u{1f}' }],
      prefix: `\x`,
      width: 2,
    },
  })

  Console.print(field.encode("rows[0]\tok"))  // [rows[0\]\x09ok]
  Console.print(field.decode(`[a\]\x21]`))  // a]!
}
```

The [reference](#reference-for-tables) at the end describes every field of each kind of table.

## Calls

`Escaper(table)`, `Fence(table)` and `Rows(table)` check a table, and fail with a `Refusal` if it's
unsafe. Make one once and keep it. Positions count bytes, and every failure can be printed.

| An Escaper's or a Fence's call | What it does |
|-|-|
| `encode(text)` | Returns the quoted text. It can't fail. |
| `encode_into(edit out, text)` | Appends the same to `out`. |
| `encode_checked(text)` | Returns what `encode` does, or fails if the table rules the text out. |
| `decode(input)` | Returns the content of an input that's exactly one quotation. |
| `decode_at(input, start)` | Reads one quotation inside a longer input, and returns `(content, end)`. |

`encode_checked` fails with an `Unencodable { at, reason }`, for the first place in the text that's
ruled out. Decoding fails with a `Fault { at, reason }`. There `at` counts from the start of the
whole input, and for a bad escape it's where that character's escape begins.

| A call of Rows | What it does |
|-|-|
| `write(rows)` | Returns the rows as text. They may differ in length. |
| `append(edit out, row)` | Appends one row to `out`, after adding its last ending if that's missing. If it fails, `out` is left as it was. |
| `read(input)` | Returns all the rows. The last ending may be missing, and an empty line is a row of one empty field. |
| `read_at(input, start)` | Returns `(fields, next)` for one row, or none at the input's end. |

Writing and appending fail with an `Unwritable { row, reason }`, for the first row that can't be
written. The reason is `:no_fields`, or `:ruled_out(field, why)` with the `Unencodable` that
`encode_checked` gives for that field. Reading fails with a `RowFault { at, reason, row, field }`,
where `at` counts from the start of the whole input. Rows and fields count from 0 in each call.

## Presets

| Preset | It's a table for | Use it for |
|-|-|-|
| `json` | `Escaper` | A JSON string |
| `csv` | `Escaper` | One quoted CSV field |
| `shell` | `Escaper` | One word for a POSIX shell |
| `url_component` | `Escaper` | A value in a URL's query, where `..` is a good value |
| `url_segment` | `Escaper` | A segment of a URL's path |
| `markdown_block(language)` | `Fence` | A Markdown code block. A language that holds a line break or a backtick is refused. |
| `markdown_inline` | `Fence` | Markdown's inline code |
| `rust_raw` | `Fence` | A raw string in Rust |
| `csv_rows` | `Rows` | CSV, with commas, CR LF and quotes when needed. It also reads LF. |
| `spreadsheet_tsv_rows` | `Rows` | A tab-separated file that a spreadsheet saved or will open. It's `csv_rows` with a tab as its separator. |
| `tsv_rows` | `Rows` | A tab-separated file with LF, no quotes and the escapes `\\`, `\t`, `\n` and `\r`. It also reads CR LF. |

The three presets for rows skip the *byte order mark*, U+FEFF, which a spreadsheet puts first when
it saves "CSV UTF-8".

## Limits

### Some formats can't carry every text

| Preset | What `encode_checked` fails for | What would happen otherwise |
|-|-|-|
| `url_segment` | The empty text, or `.` or `..` as the whole text | `/users/../profile` leads to `/profile`, and `/users//profile` is often taken for another path. |
| `shell` | U+0000 | A shell drops or rejects it. |
| `rust_raw` | CR, U+202A to U+202E, U+2066 to U+2069, or a text that needs more than 255 marks | CR LF silently becomes LF, and Rust rejects the rest. The two ranges change the direction of text. |
| `markdown_block` | U+0000 or CR | U+0000 is replaced, and the kind of line ending is lost. |
| `markdown_inline` | The empty text, U+0000, LF or CR | The empty text shows as two spaces, and U+0000 is replaced. A line break becomes a space, or lets the rest out as live Markdown and HTML. |

The other presets forbid nothing.

### URLs and Markdown

- **Decoding doesn't make a path safe.** It takes no notice of what a table forbids, so
  `url_segment` decodes `%2E%2E` to `..`, and `..%2F..%2Fetc` to `../../etc`.
- **`markdown_block` isn't a Markdown parser.** It decodes the blocks that it wrote. In other
  people's Markdown, it reads past the end of a block that has no lines, and stops at a line that
  only begins like the closing fence.
- **`markdown_inline` can gain spaces.** If the text is only two or more spaces, Markdown shows two
  more.

### Reading rows

- **CSV with semicolons needs its own separator,** as in
  `RowTable { ..presets.csv_rows, separator: ';' }`. Otherwise it may be misread without a fault:
  `csv_rows` reads `tea;1,50` as the fields `tea;1` and `50`.
- **There are two kinds of tab-separated file, and the input can't tell which it is.** The wrong
  preset may misread it without a fault. `tsv_rows` finds a tab and an LF in a spreadsheet's
  `C:\temp\new`, and splits a quoted field of two lines. `spreadsheet_tsv_rows` leaves `\t` alone.
- **`read_at` can't always tell that a row was cut short,** since the last ending may be missing. If
  `1,"a""b"` is cut to `1,"a"`, it reads as the fields `1` and `a`. So if you read a file in pieces,
  check that a piece's last row has its ending.

### Writing rows

- **A spreadsheet may run a field that begins with `=` as a formula.** No preset stops that.
- **`tsv_rows` writes a row of one empty field as a blank line.** This package reads it back, but
  other readers may drop it.
- **`append` only looks at the end of your text.** So it doesn't mend a malformed text, or notice a
  last field whose own escape or closing delimiter ends like an ending. No preset has such an escape
  or delimiter.
- **Pieces that `tsv_rows` wrote apart can gain a character when they're joined.** A piece that
  begins with U+FEFF gets another for the reader to skip, and that's only skipped at byte 0. So turn
  `skips_byte_order_mark` off for every piece but the first.

### Any table

- **Two quotations may need something between them.** An escape may begin with the closing
  delimiter, as `""` does in CSV, so `"a""b"` is a single field. `Rows` keeps fields apart for you.
- **Each character beyond ASCII costs time for every range that the table has beyond ASCII.** The
  time is still linear for a given table, but one with hundreds of such ranges is slow on such text.
- **`decode_at` and `read_at` panic if `start` isn't a character boundary of the input.** That's
  checked on every call.

## What's proved

The compiler proves all of this section. proved.stet states the promises that take several calls,
and src/rules/ defines their terms. The exact forms are in the reference below.

**Text comes back.** For every table that's accepted, and every text:
- Decoding what was encoded gives back the text.
- Inside a longer input, the decoder stops exactly where the encoder did. For a fence, that holds
  whatever follows. For an Escaper, it holds if nothing follows, or if there's a closing delimiter
  and the next byte doesn't make it the start of one of the table's escapes. So anything may follow
  a JSON string, anything but `"` a CSV field, and anything but `\` a shell word.
- The output has the table's own delimiters, spellings and form of number, and only the table's
  characters are escaped. A fence has just the marks and padding that the reference describes.

**The checked encoding catches what a table rules out.** It returns exactly what `encode` does,
unless the table rules the text out. Then it always fails, with the first place and its reason.
- With `url_segment`, it never returns the empty text, `.` or `..`.
- With `shell`, its output has no U+0000.
- With `rust_raw`, its output has no CR, and doesn't open with more than 255 marks.
- With `markdown_block`, its output has no CR, and no U+0000 unless the language has one.
- With `markdown_inline`, its output has no U+0000, LF or CR.

**A table is refused just if it has one of the flaws that the reference lists,** and the refusal
names one that it has.

**Malformed input is reported at its first fault.** `decode` and `decode_at` accept just the
quotations that the table describes, and return their content. Otherwise the fault is on a character
boundary, has the right reason, and is the first:
- If the opening delimiter or fence is wrong, it's at the first character that doesn't fit.
- For an Escaper, it's at the first place that isn't plain text, a whole escape or the closing
  delimiter. A number's prefix followed by a digit always counts as an escape, good or bad, even if
  it begins with that delimiter.
- For a fence that opens, it's at the end of an input that has no closing fence.
- Trailing text is reported where a whole quotation ends.

**Rows come back.** For every table that's accepted:
- What one call of `write` returns reads back as the same rows and fields.
- If `read_at` starts where an appended row begins, it gives that row back and stops where it ended.
- With any of the three presets for rows, if a text reads as some rows and you append one, the whole
  text then reads as those rows followed by yours. That isn't proved of other tables.
- The text has just the quotes, separators, endings and byte order mark that the reference
  describes. With `shell` for its fields, every field is written in quotes.
- Writing fails just if a row has no fields or a field is ruled out, and names the first. A failed
  append changes nothing. The presets write any rows that have fields.
- `read` and `read_at` accept just the rows that the table describes. Otherwise they report the
  first fault, with the right reason, row and field.
- They skip a byte order mark just where the reference says, and every position counts from the
  start of the whole input.
- If the table skips the byte order mark, and a file doesn't begin with U+FEFF, `read` gives the
  same rows with one before it as without, or else fails both ways.

**Each of the [calls](#calls) comes to an end, and none panics** except for a bad `start`. For
checking a table, encoding and writing rows, that assumes that there's stack for a numeric escape.
It takes one call for each digit of a number, which is 255 at most, however long the text is. No
proof covers running out of memory.

## What's only tested

- The presets match their formats, apart from the limits above. The proofs are about this package's
  decoder, and another program's may differ. The tests compare JSON, URLs, `csv_rows` and
  `spreadsheet_tsv_rows` with Stet's libraries, both Markdown presets with a model of CommonMark,
  and `rust_raw` with a list of the characters that Rust's compiler rejects. `tsv_rows` and `shell`
  only have examples.
- Encoding, checked or not, and decoding take linear time, and so do writing and reading rows, all
  at once or row by row. The scripts in test/ try awkward texts and malformed inputs of about 8 MB.
- `rust_raw` forbids the two ranges that change the direction of text, `markdown_inline` forbids the
  empty text, and the presets forbid no more than is listed above.
- `markdown_block` refuses a language that holds a line feed.
- No preset but `shell` says `must_be_quoted`.
- The presets for rows skip the byte order mark, and a malformed file has the same fault with one as
  without, three bytes later.
- Each kind of `digits` has the right radix and case. The claims share those with the code.
- Each message has the right wording.

The definitions in src/rules/ could be wrong themselves, so the tests also compare both decoders,
both checked encodings and rows with separate models, on small tables and every short input over a
tiny alphabet.

## Reference for tables

### An EscapeTable

| Field | Meaning |
|-|-|
| `open`, `close` | The delimiters. With no `close`, a quotation runs to the end of the input. |
| `escapes` | The characters to escape, each with its spelling. |
| `aliases` | More spellings, which are read but never written, such as JSON's `\/`. |
| `numeric` | A `NumericEscape`, for the characters in its `ranges` that have no spelling. |
| `must_be_quoted` | Whether a table for rows of these texts has to quote `:always`. It's off by default, and on in `shell` alone, since a shell would run a bare `$(…)`. Nothing else takes notice of it. |

A number is its `prefix`, its digits and its `suffix`. `digits` is `:upper_hex` (the default),
`:lower_hex`, `:decimal` or `:octal`. With a `width` there are exactly that many, and otherwise they
run to the suffix. `unit` is `:code_point` (the default), `:utf16` or `:utf8`. That covers `\u00e9`,
`\u{e9}`, `&#233;`, `\303\251` and `%C3%A9`.

A table is refused if:
- the closing delimiter or an escape begins with a character that isn't itself escaped
- a spelling is empty, stands for two characters, begins another, or can't be told from a number
- a character has two spellings in `escapes`
- the closing delimiter begins with an escape
- a number has no prefix, no clear end or too few digits for its ranges, or a range runs backward

A spelling or an alias may look like a number if the numeric escape reads the whole of it as that
same character, as with `&#39;` for `'` beside `&#…;`. A spelling is written just as you gave it.
Any other that begins with a number's prefix and a digit is refused.

### A FenceTable

A fenced text has these parts, in this order:

    open_before  marks  open_after  CONTENT  close_before  marks  close_after

The fence has one more `mark` than the longest run of them in the content, and at least `min_marks`.
If that's 0, it has none unless the content is padded or holds the first byte of `close_before`. The
decoder counts the opening marks, and stops at the first closing fence with as many.

If `open_after` or `close_before` is empty, the table needs a `padding` character. One goes on each
side of content that's empty, begins or ends with the mark, or has padding at both ends already, and
the decoder takes them off. `markdown_inline`, the preset for inline code, pads with a space.

A table is refused if the marks could touch the content, if the mark is in `open_after`,
`close_before` or `padding`, or if `min_marks` is 0 and there's no `close_before`.

### What a table forbids

An `EscapeTable` or a `FenceTable` may rule some texts out, and by default it rules out none.
`encode_checked` fails for those texts, and `write` and `append` fail for such a field. The other
calls take no notice. The `reason` of an `Unencodable` is a `Restriction`.

| Field | What it rules out | `reason` | `at` |
|-|-|-|-|
| `forbidden_texts` | These whole texts | `:forbidden_text` | 0 |
| `forbidden_chars` | A character in these ranges, even if it has an escape | `:forbidden_char(char)` | That character |
| `max_marks`, for a fence | A text that `encode` would give more marks | `:too_many_marks` | The start of its first run of at least `max_marks` marks |

The earliest place is reported, and a tie goes to the reason that's listed first. A table is refused
if a forbidden range runs backward, or if `max_marks` is 0 or is less than `min_marks`.

### A RowTable

| Field | Meaning |
|-|-|
| `fields` | The `EscapeTable` for each field. |
| `separator` | The character between fields. |
| `ending` | The text that's written after every row. |
| `other_endings` | More endings, which are read but never written. |
| `quoting` | `:always` (the default) or `:when_needed`. Both read alike. |
| `skips_byte_order_mark` | Whether one U+FEFF at byte 0 of the input is skipped. It's off by default. |

The separator and every character of every ending are *structural*. A character *needs quotes* if
it's structural, is escaped, or is the opening delimiter's first. With delimiters and
`:when_needed`, a field is written bare, as just its text, unless it holds such a character, or is
empty and alone in its row. Every other field is written as its table encodes it. A byte order mark
adds one case, which is described below.

With delimiters, a field that begins with the opening one's first character is read as a quotation,
and anything after it but a separator, an ending or the input's end is `:trailing_text`. Any other
field is bare, and a character there that needs quotes is `:unquoted(char)`. With no delimiters, a
field is decoded up to a separator or an ending that's outside any escape.

If `out` doesn't end with one of the table's endings, written or only read, `append` first adds the
written one, and your row begins after that. It adds none to an empty text, or to one that's only a
byte order mark that the table skips.

If the table skips the byte order mark, so do `read`, and `read_at` from position 0. Then an input
that's only U+FEFF has no rows, and positions still count its three bytes. Anywhere else, U+FEFF is
an ordinary character, which a table may use as its separator, or in an ending, a delimiter or an
escape.

Such a table writes no byte order mark, unless your own U+FEFF would be taken for one. The first
field of the first row is quoted if it begins with U+FEFF. If the text would still begin with one,
as with `tsv_rows`, another goes before it for the reader to skip. `append` does the same if `out`
is empty.

A table is refused if:
- its escape table is refused, or has just one delimiter
- it quotes `:when_needed`, and its escape table says `must_be_quoted`
- an ending is empty, holds the separator, or begins a different ending
- with delimiters, the opening one begins with a structural character, or the closing one, followed
  by the separator or an ending's first character, is the start of an escape
- with none, a structural character isn't escaped, or begins an escape
