# quoting

Declare an escaping scheme once, as a table, and get an encoder and a decoder that match. Or wrap
text unescaped, in a fence that it can't close, or write and read whole rows, as in CSV. An unsafe
table is refused with a reason, and malformed input is reported at its first fault.

Add it to your project with `stet add PATH/TO/THIS/FOLDER local/quoting`.

````stet
import local/quoting { CharRange, Escape, EscapeTable, Escaper, Fence, NumericEscape }
import local/quoting/presets

fn main() {
  field = Escaper(EscapeTable {
    open: "[",
    close: "]",
    escapes: [Escape { char: ']', spelling: `\]` }, Escape { char: '\\', spelling: `\\` }],
    numeric: NumericEscape {
      ranges: [CharRange { first: '\u{0}', last: '\u{1f}' }],
      prefix: `\x`,
      width: 2,
    },
  })

  Console.print(field.encode("rows[0]\tok"))  // [rows[0\]\x09ok]
  Console.print(field.decode(`[a\]\x21]`))  // a]!
  _ = field.decode(`[rows\q]`) catch fault {
    Console.print("{fault}")  // at byte 5: unknown or malformed escape
  }

  block = Fence(presets.markdown_block("md"))
  Console.print(block.encode("```sh\nmake\n```"))  // This gets a fence of four backticks.

  shell = Escaper(presets.shell)
  _ = shell.encode_checked("a\u{0}b") catch why {
    Console.print("{why}")  // at byte 1: the format can't carry U+0000
  }
}
````

demo/main.stet is a longer tour. `presets` has the tables `json`, `csv`, `shell`, `url_component`
and `url_segment` for an Escaper, `markdown_block(language)`, `markdown_inline` and `rust_raw` for a
Fence, and `csv_rows`, `tsv_rows` and `spreadsheet_tsv_rows` for Rows. A language that holds a line
break or a backtick is refused.

**Use `encode_checked` when another program will read the output,** such as a shell, a compiler or
a web server. Some formats can't carry every text, and `encode` writes those without a word. Plain
`encode` is enough when only this package will decode the output, or when the table forbids nothing.

| Preset | What `encode_checked` fails for | What would happen otherwise |
|-|-|-|
| `url_segment` | The empty text, or `.` or `..` as the whole text | `/users/../profile` leads to `/profile`, and `/users//profile` is often taken for another path. |
| `shell` | U+0000 | A shell drops or rejects it. |
| `rust_raw` | CR, U+202A to U+202E, U+2066 to U+2069, or a text that needs more than 255 marks | CR LF silently becomes LF, and Rust rejects the rest. The two ranges change the direction of text. |
| `markdown_block` | U+0000 or CR | U+0000 is replaced, and the kind of line ending is lost. |
| `markdown_inline` | The empty text, U+0000, LF or CR | The empty text shows as two spaces, and U+0000 is replaced. A line break becomes a space, or lets the rest out as live Markdown and HTML. |

The other presets forbid nothing. So use `url_segment` in a path, and `url_component` in a query,
where `..` is a good value.

`markdown_block` decodes the blocks that it wrote, and isn't a Markdown parser. In other people's
Markdown, it reads past the end of a block that has no lines, and stops at a line that only begins
like the closing fence.

For inline code, use `markdown_inline` with `encode_checked`. It has a limit: Markdown shows two
more spaces for a text that's only two or more spaces.

## Calls

`Escaper(table)` and `Fence(table)` check a table, and fail with a `Refusal`. Make one once and keep
it. Both have these methods.

| Call | What it does |
|-|-|
| `encode(text)` | Returns the quoted text. It can't fail. |
| `encode_into(edit out, text)` | Appends the same to `out`. |
| `encode_checked(text)` | Returns what `encode` does, or fails if the table rules the text out. |
| `decode(input)` | Returns the content of an input that's exactly one quotation. |
| `decode_at(input, start)` | Reads one quotation inside a longer input, and returns `(content, end)`. `start` has to be a character boundary. |

Decoding fails with a `Fault { at, reason }`. `at` counts bytes from the start of the input, and for
a bad escape it's where that character's escape begins.

## What a format can't carry

Either kind of table may rule some texts out, and by default it rules out none. `encode_checked`
then fails with an `Unencodable { at, reason }`, where `at` counts bytes from the start of the text.
Its `reason` is a `Restriction`, and either can be printed.

| Field | What it rules out | `reason` | `at` |
|-|-|-|-|
| `forbidden_texts` | These whole texts | `:forbidden_text` | 0 |
| `forbidden_chars` | A character in these ranges, even if it has an escape | `:forbidden_char(char)` | That character |
| `max_marks`, for a fence | A text that `encode` would give more marks | `:too_many_marks` | The start of its first run of at least `max_marks` marks |

The earliest place is reported, and a tie goes to the higher row. The other calls take no notice of
these fields. A table is refused if a forbidden range runs backward, or if `max_marks` is 0 or is
less than `min_marks`.

## An EscapeTable

| Field | Meaning |
|-|-|
| `open`, `close` | The delimiters. With no `close`, a quotation runs to the end of the input. |
| `escapes` | The characters to escape, each with its spelling. |
| `aliases` | More spellings, which are read but never written, such as JSON's `\/`. |
| `numeric` | A `NumericEscape`, for the characters in its `ranges` that have no spelling. |
| `must_be_quoted` | Whether a table for rows of these texts has to quote `:always`. It's off by default, and on in `shell` alone, since a shell would run a bare `$(…)`. Nothing else takes notice of it. |

A number is its `prefix`, its digits and its `suffix`. `digits` is `:upper_hex` (the default),
`:lower_hex`, `:decimal` or `:octal`. With a `width` there are exactly that many, and otherwise they
run to the suffix. `unit` is `:code_point` (the default), `:utf16` or `:utf8`. That covers `\u00e9`,
`\u{e9}`, `&#233;`, `\303\251` and `%C3%A9`.

A table is refused if:
- the closing delimiter or an escape begins with a character that isn't itself escaped
- a spelling is empty, stands for two characters, begins another, or can't be told from a number
- a character has two spellings in `escapes`
- the closing delimiter begins with an escape
- a number has no prefix, no clear end or too few digits for its ranges, or a range runs backward

A spelling or an alias may look like a number if the numeric escape reads the whole of it as that
same character, as with `&#39;` for `'` beside `&#…;`. A spelling is written just as you gave it.
Any other that begins with a number's prefix and a digit is refused.

An escape may begin with the closing delimiter, as `""` does in CSV. Then put something between one
quotation and the next, such as a comma, since `"a""b"` is a single field. `Rows` does that for you.

## A FenceTable

    open_before  marks  open_after  CONTENT  close_before  marks  close_after

The fence has one more `mark` than the longest run of them in the content, and at least `min_marks`.
If that's 0, it has none unless the content is padded or holds the first byte of `close_before`. The
decoder counts the opening marks, and stops at the first closing fence with as many.

If `open_after` or `close_before` is empty, the table needs a `padding` character. One goes on each
side of content that's empty, begins or ends with the mark, or has padding at both ends already, and
the decoder takes them off. `markdown_inline`, the preset for inline code, pads with a space.

A table is refused if the marks could touch the content, if the mark is in `open_after`,
`close_before` or `padding`, or if `min_marks` is 0 and there's no `close_before`.

## Rows

```stet
import local/quoting { Rows }
import local/quoting/presets

fn main() {
  csv = Rows(presets.csv_rows)
  text = csv.write([["id", "name"], ["12", "Smith, J"]])  // id,name and 12,"Smith, J"
  Console.print(csv.read(text)[1][1])  // Smith, J
  _ = csv.read("a,b\n\"c\"d") catch fault {
    Console.print("row {fault.row}, field {fault.field}, byte {fault.at}")  // row 1, field 0, byte 7
  }
}
```

`Rows(table)` checks a `RowTable`, and fails with a `Refusal`.

| Field | Meaning |
|-|-|
| `fields` | The `EscapeTable` for each field. |
| `separator` | The character between fields. |
| `ending` | The text that's written after every row. |
| `other_endings` | More endings, which are read but never written. |
| `quoting` | `:always` (the default) or `:when_needed`. Both read alike. |
| `skips_byte_order_mark` | Whether one U+FEFF at byte 0 of the input is skipped. It's off by default. |

`csv_rows` has commas, CR LF and quotes when needed, and also reads LF. `tsv_rows` has tabs, LF, no
quotes and the escapes `\\`, `\t`, `\n` and `\r`, and also reads CR LF. `spreadsheet_tsv_rows` is
`csv_rows` with a tab as its separator. All three skip a byte order mark. None stops a spreadsheet
from running a field that begins with `=` as a formula.

**There are two kinds of tab-separated file, and the input can't tell which it is.** Use
`spreadsheet_tsv_rows` for one that a spreadsheet saved or will open, which has quotes and no
escapes. Use `tsv_rows` for one that has escapes and no quotes, which is what TSV means below. The
wrong one may misread without a fault. `tsv_rows` finds a tab and an LF in a spreadsheet's
`C:\temp\new`, and splits a quoted field of two lines. `spreadsheet_tsv_rows` leaves `\t` as it is.

| Call | What it does |
|-|-|
| `write(rows)` | Returns the rows as text. They may differ in length. |
| `append(edit out, row)` | Appends one row to `out`, which is left as it was if that fails. |
| `read(input)` | Returns all the rows. The last ending may be missing, and an empty line is a row of one empty field. |
| `read_at(input, start)` | Returns `(fields, next)` for one row, or none at the input's end. `start` has to be a character boundary. |

If `out` doesn't end with one of the table's endings, written or only read, `append` first adds the
written one, and your row begins after that. It adds none to an empty text, or to one that's only a
byte order mark that the table skips. **Only the end of `out` is looked at.** So this doesn't mend a
malformed text, or notice a last field whose own escape or closing delimiter ends like an ending.
No preset has such an escape or delimiter.

The separator and every character of every ending are *structural*. A character *needs quotes* if
it's structural, is escaped, or is the opening delimiter's first. With delimiters and
`:when_needed`, a field is written bare, as just its text, unless it holds such a character, or is
empty and alone in its row. Every other field is written as its table encodes it. A byte order mark
adds one case, which is described below.

With delimiters, a field that begins with the opening one's first character is read as a quotation,
and anything after it but a separator, an ending or the input's end is `:trailing_text`. Any other
field is bare, and a character there that needs quotes is `:unquoted(char)`. With no delimiters, a
field is decoded up to a separator or an ending that's outside any escape.

Writing fails with an `Unwritable { row, reason }`, for the first row that can't be written. The
reason is `:no_fields`, or `:ruled_out(field, why)` with the `Unencodable` that `encode_checked`
gives for that field. Reading fails with a `RowFault { at, reason, row, field }`, where `at` counts
bytes from the start of the whole input. Rows and fields count from 0 in each call, and both
failures can be printed.

A spreadsheet that saves "CSV UTF-8" puts a *byte order mark*, U+FEFF, first. If the table skips it,
so do `read`, and `read_at` from position 0. Then an input that's only the mark has no rows, and
positions still count its three bytes. Anywhere else, U+FEFF is an ordinary character.

Such a table writes no mark, unless your own U+FEFF would be taken for one. The first field of the
first row is quoted if it begins with U+FEFF. If the text would still begin with one, as in TSV, a
mark goes before it for the reader to skip. `append` does the same if `out` is empty. So if you
write TSV in pieces to join later, turn `skips_byte_order_mark` off for all but the first.

A table is refused if:
- its escape table is refused, or has just one delimiter
- it quotes `:when_needed`, and its escape table says `must_be_quoted`
- an ending is empty, holds the separator, or begins a different ending
- with delimiters, the opening one begins with a structural character, or the closing one, followed
  by the separator or an ending's first character, is the start of an escape
- with none, a structural character isn't escaped, or begins an escape

## What's proved

**Round trips,** for every table that's accepted, and every text (proved.stet):
- Decoding what was encoded gives back the text.
- Inside a longer input, the decoder stops exactly where the encoder did. For a fence, that holds
  whatever follows. For an Escaper, it holds if nothing follows, or if there's a closing delimiter
  and the next byte doesn't make it the start of one of the table's escapes. So anything may follow
  a JSON string, anything but `"` a CSV field, and anything but `\` a shell word.
- The output has the table's own delimiters, spellings and form of number, and only the table's
  characters are escaped. A fence has just the marks and padding that are described above.

**The checked encoding,** for every table that's accepted, and every text. It returns exactly what
`encode` does, unless the table rules the text out. Then it always fails, with the first place and
its reason (src/rules/restrictions.stet). And for the presets (proved.stet), what it returns:
- is never empty, `.` or `..` for `url_segment`
- has no U+0000 for `shell`
- has no CR, and doesn't open with more than 255 marks, for `rust_raw`
- has no CR for `markdown_block`, and no U+0000 unless the language has one
- has no U+0000, LF or CR for `markdown_inline`

**Tables** (src/rules/tables.stet). A table is refused just if it has one of the flaws listed above,
and the refusal names one that it has.

**Any input,** well formed or not (the rest of src/rules/). `decode` and `decode_at` come to an end
and never panic. They accept just the quotations that the table describes, and return their content.
Otherwise the fault is on a character boundary, has the right reason, and is the first:
- If the opening delimiter or fence is wrong, it's at the first character that doesn't fit.
- For an Escaper, it's at the first place that isn't plain text, a whole escape or the closing
  delimiter. A number's prefix followed by a digit always counts as an escape, good or bad, even if
  it begins with that delimiter.
- For a fence that opens, it's at the end of an input that has no closing fence.
- Trailing text is reported where a whole quotation ends.

**Rows,** for every table that's accepted:
- What one call of `write` returns reads back as the same rows and fields (proved.stet).
- If `read_at` starts where an appended row begins, it gives that row back and stops where it ended.
  That doesn't cover reading the whole text, given the limits above on appending and on joining
  pieces of TSV.
- With any of the three presets, if a text reads as some rows and you append one, the whole text
  then reads as those rows followed by yours (proved.stet).
- The text has just the quotes, separators, endings and byte order mark that are described above.
  Writing fails just if a row has no fields or a field is ruled out, and names the first. A failed
  append changes nothing (src/rules/rows.stet). The presets write any rows that have fields.
- With `shell` for its fields, every field is written in quotes (proved.stet).
- `read` and `read_at` come to an end and never panic, on any input. They accept just the rows that
  the table describes. Otherwise they report the first fault, with the right reason, row and field
  (src/rules/rows.stet).
- They skip a byte order mark just where that's described above, and every position counts from the
  start of the whole input.
- If the table skips the mark, and a file doesn't begin with U+FEFF, `read` gives the same rows with
  a mark before it as without, or else fails both ways (proved.stet).

**Any table and any text.** Checking a table, encoding, checked or not, and writing rows come to an
end and never panic, provided that there's stack for a numeric escape. That takes one call for each
digit of a number, which is 255 at most, however long the text is. No proof covers running out of
memory.

**Checked at run time:** `decode_at` and `read_at` panic if `start` isn't a character boundary of
the input.

**Only tested:**
- that the presets match their formats. The proofs are about this package's decoder, and another
  program's may differ, as listed above. The tests compare JSON, URLs, `csv_rows` and
  `spreadsheet_tsv_rows` with Stet's libraries, both Markdown presets with a model of CommonMark,
  and `rust_raw` with a list of the characters that Rust's compiler rejects. TSV and the shell only
  have examples.
- that `rust_raw` forbids the two ranges that change the direction of text, that `markdown_inline`
  forbids the empty text, and that no preset but `shell` says `must_be_quoted`
- that `markdown_block` refuses a language that holds a line feed
- the radix and the case of each kind of `digits`, which the claims share with the code
- that the presets forbid no more than is listed above
- that the presets for rows skip the byte order mark, and that a malformed file has the same fault
  with the mark as without, three bytes later
- the wording of each message
- that encoding, checked or not, and decoding take linear time, on awkward texts and malformed
  inputs of about 8 MB (test/large.stet), and that writing and reading rows do, all at once or row
  by row (test/large_rows.stet)

The definitions in src/rules/ could be wrong themselves, so the tests also compare both decoders,
both checked encodings and rows with separate models, on small tables and every short input over a
tiny alphabet.
