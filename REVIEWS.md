# Reviews

## 2027-01-06, at 8bf4a51

**No bug found.** MARK below is U+FEFF, and square brackets hold a row's fields.

### What I tried
All of it went through a separate program that added the package as README.md says.
- README.md's two examples, and a `start` that's inside a character or past the end.
- JSON, URLs and CSV rows against Python's libraries, on 20,000 awkward texts or sets of rows each.
  JSON and URLs also got every character, and 60,000 strings of good and bad escapes each.
- Shell words through dash and bash, and 3,272 raw strings through rustc. Markdown only had cases by
  hand, with no other parser to compare.
- 60,000 random tables, with digits, wide characters and MARK in their delimiters, escapes and
  endings. For those accepted, the encoding matched a separate model, and texts and rows came back.
  On damaged rows, `read` and `read_at` agreed.
- Every CSV and TSV input of up to six characters from a small alphabet, with MARK first and
  without. The rows were the same, and each fault was three bytes later.
- Twelve awkward inputs at 8 MB and at 32 MB, such as near misses of a long fence. The time grew in
  step with the size, and was 1.2 s at most.

### For the owner to decide
README.md or NOTES.md allows each of these, but each could hurt a user. The worst is first.
1. **Appending to a text with no last ending merges two rows, with no warning.** `read` accepts
   `id,name` CR LF `12,Ann` as a whole file. Append [`13`, `Bob`] to it, and its last row reads as
   [`12`, `Ann13`, `Bob`]. Append [`b,c`] to `"a"`, and it reads as the one field `a"b,c`. TSV merges
   too. Only NOTES.md told of this. Should `append` add the ending, or fail?
2. **`tsv_rows` silently misreads a spreadsheet's kind of TSV,** which has quotes and no escapes,
   though skipping the mark suggests that it's for those files. `C:\temp\new` comes back with a TAB
   and an LF in it. `"a` LF `b"` TAB `c` reads as two rows, [`"a`] and [`b"`, `c`]. Should there be a
   preset for that kind, or a warning?
3. **`markdown_block` silently misreads other people's blocks.** Given a block with no lines, then
   `prose`, then another block, `decode_at` returns the first one's closing fence and `prose` as
   content. It also passes an indented closing fence, and stops at a line that only begins like one.
4. **TSV that's written in pieces can gain a character.** Appending [MARK `b`] to an empty text
   gives MARK MARK `b` LF, and after `a` LF that reads as [MARK MARK `b`]. A caller who empties its
   buffer after each flush would meet this. It's the open question in NOTES.md.
5. **`csv_rows` writes a formula as it is,** so a spreadsheet may run a stranger's `=1+1`.
6. **`rust_raw` passes a text that rustc rejects by default.** `encode_checked` accepts `a` U+202E
   `b`, and rustc 1.95 stops with "unicode codepoint changing visible direction of text present in
   literal". That's a lint, and nothing is silently changed. Should the preset forbid the characters
   that change the direction of text?
