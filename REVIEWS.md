# Reviews

## 2027-01-06, at 8bf4a51

**No bug found.** MARK below is U+FEFF, and square brackets hold a row's fields.

### What I tried
All of it went through a separate program that added the package as README.md says.
- README.md's two examples, and a `start` that's inside a character or past the end.
- JSON, URLs and CSV rows against Python's libraries, on 20,000 awkward texts or sets of rows each.
  JSON and URLs also got every character, and 60,000 strings of good and bad escapes each.
- Shell words through dash and bash, and 3,272 raw strings through rustc. Markdown only had cases by
  hand, with no other parser to compare.
- 60,000 random tables, with digits, wide characters and MARK in their delimiters, escapes and
  endings. For those accepted, the encoding matched a separate model, and texts and rows came back.
  On damaged rows, `read` and `read_at` agreed.
- Every CSV and TSV input of up to six characters from a small alphabet, with MARK first and
  without. The rows were the same, and each fault was three bytes later.
- Twelve awkward inputs at 8 MB and at 32 MB, such as near misses of a long fence. The time grew in
  step with the size, and was 1.2 s at most.

### For the owner to decide
README.md or NOTES.md allows each of these, but each could hurt a user. The worst is first.
1. **Appending to a text with no last ending merges two rows, with no warning.** `read` accepts
   `id,name` CR LF `12,Ann` as a whole file. Append [`13`, `Bob`] to it, and its last row reads as
   [`12`, `Ann13`, `Bob`]. Append [`b,c`] to `"a"`, and it reads as the one field `a"b,c`. TSV merges
   too. Only NOTES.md told of this. Should `append` add the ending, or fail?
2. **`tsv_rows` silently misreads a spreadsheet's kind of TSV,** which has quotes and no escapes,
   though skipping the mark suggests that it's for those files. `C:\temp\new` comes back with a TAB
   and an LF in it. `"a` LF `b"` TAB `c` reads as two rows, [`"a`] and [`b"`, `c`]. Should there be a
   preset for that kind, or a warning?
3. **`markdown_block` silently misreads other people's blocks.** Given a block with no lines, then
   `prose`, then another block, `decode_at` returns the first one's closing fence and `prose` as
   content. It also passes an indented closing fence, and stops at a line that only begins like one.
4. **TSV that's written in pieces can gain a character.** Appending [MARK `b`] to an empty text
   gives MARK MARK `b` LF, and after `a` LF that reads as [MARK MARK `b`]. A caller who empties its
   buffer after each flush would meet this. It's the open question in NOTES.md.
5. **`csv_rows` writes a formula as it is,** so a spreadsheet may run a stranger's `=1+1`.
6. **`rust_raw` passes a text that rustc rejects by default.** `encode_checked` accepts `a` U+202E
   `b`, and rustc 1.95 stops with "unicode codepoint changing visible direction of text present in
   literal". That's a lint, and nothing is silently changed. Should the preset forbid the characters
   that change the direction of text?

## 2027-01-06, at 57196ab

**No bug found.** This second review looked where the first didn't, and uses its notation.

### What I tried
All of it went through a separate program that added the package.
- Markdown against a real parser, rustdoc's: 5,000 awkward blocks, which all came back, and 5,461
  short texts in README.md's table for inline code, of which six didn't (case 5 below).
- Tables of my own, on 5,000 awkward texts each, read by the real thing: XML, TOML and ASCII-only
  JSON by Python, octal escapes and raw strings by g++, `\u{…}` by Node, and SQL by SQLite.
- 7,381 short URL segments, of which three were refused and the rest went through Node's `URL`, and
  5,000 CSV rows into SQLite and out again.
- 125,000 quotations that were cut short inside a longer input. Each fault was at the known byte.
- 2,000 texts inside five layers of mixed quoting, numbers of 255 digits, a text appended to itself,
  64 tasks sharing one `Rows`, and reading on after each of millions of faults.
- Large tables, and fences of up to 100,000 marks. Checking 100,000 spellings took 64 ms. Only many
  ranges were slow (case 7).

### For the owner to decide
SPEC.md, README.md and NOTES.md rule out none of these, but each could hurt a user. The worst is
first.
1. **`:when_needed` silently undoes the `shell` preset's protection.** With `fields: presets.shell`,
   a space as separator and LF as ending, [`echo`, `$((6*7))`, empty, `b`] is written with no
   quotes. sh printed `42 b`, so it ran the field and lost the empty one. `:always`, the default, is
   safe. Should README.md warn that "needed" only means needed by this package's reader?
2. **`url_segment` decodes the very texts that it forbids.** `%2E%2E` gives `..`, and `..%2F..%2Fetc`
   gives `../../etc`. README.md says that decoding ignores what's forbidden, but also says to use
   this preset in a path, so a server might trust it. Should there be a checked decoding?
3. **`read_at` can't say that a row was cut short.** A piece of a file that stops at `12,34`, partway
   through `12,3456`, gives [`12`, `34`]. `1,"a"`, cut from `1,"a""b"`, gives [`1`, `a`]. The last
   ending may be missing, so a caller who reads in pieces has to look for it. Should README.md say so?
4. **Two kinds of spreadsheet input are misread with no fault.** MARK `name;price` CR LF `tea;1,50`
   reads as [`name;price`] and [`tea;1`, `50`], though `separator: ';'` reads it well. Two files that
   are joined, each MARK `id` CR LF `1` CR LF, give [MARK `id`] as the second header, as the ticket
   asks, so a caller who drops repeated headers keeps it as data.
5. **README.md's table for inline code changes blank texts in real Markdown.** The empty text shows
   as two spaces, and a text of two or more spaces gains two. README.md calls it "much like" inline
   code, and only names line breaks as a difference. Those are worse than it suggests:
   `encode_checked` passes `a` LF LF `<b>x</b>`, and rustdoc made that live HTML. Should the example
   forbid line breaks, or be a preset that does?
6. **`tsv_rows` writes a row of one empty field as a blank line, which other readers may drop.**
   Python's `csv.DictReader` found one record in [`name`], [empty], [`b`]. CSV quotes it for that
   reason, but TSV can't.
7. **Each character that isn't ASCII costs time for every range in the table.** Encoding and decoding
   9 MB of `語` took 0.07 s with one wide range, 3.4 s with 700 and 15 s with 3,000. That's still
   linear for a given table, but one that lists a Unicode category would feel it.
