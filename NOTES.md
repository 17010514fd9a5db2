# Notes

## Open questions
None.

## Rules that must always hold
1. What I encode decodes to exactly what I started with, and the rows that I write read back as the
   same rows and fields, whatever they hold.
2. No content ends its quotation early or makes it run on, even if it begins or ends with part of
   a delimiter or a fence. No field adds, splits or swallows a field or a row.
3. A table that could break rule 1 or 2 is refused before I can use it, and I'm told why.
4. Malformed input never crashes my program. I'm told where its first fault is, and in rows, which
   row and field that's in. Any position that I'm told is the true byte in my input, so it counts a
   byte order mark that was skipped.
5. For a given table, twice the text takes about twice the time, whatever the text is. That goes for
   encoding, checked or not, for decoding, and for writing and reading rows, also row by row.
6. The checked encoding gives exactly what `encode` gives, or tells me the first place in my text
   that the table rules out. It fails for no other text. Writing rows fails at the first row with no
   fields, or field that's ruled out in that way, bare or not.
7. With any table, an appended row reads back from where it begins, and a failed append leaves my
   text as it was. With any preset for rows, if my text reads as some rows and I append one, it then
   reads as those rows followed by mine.
8. With a table that skips the byte order mark, a spreadsheet's file reads as the same rows, whether
   or not it was saved with one. Just one U+FEFF is skipped, and only at byte 0.
9. Rows that are written with the shell preset never have a field outside quotes.

## Other rules that a user would notice
- The decoder rejects a character that the table escapes if it appears raw. It accepts a numeric
  escape for any character, hex digits in either case, and leading zeros where there's no width.
- A lone surrogate, overlong or incomplete UTF-8, and a number past U+10FFFF are faults.
- A quotation that's never closed is reported at the end of the input. An escape that's cut short is
  reported where it begins, and so is part of an Escaper's closing delimiter.
- Where an escape begins with the whole closing delimiter, a spelling that's cut short is read as
  that delimiter, and the rest is trailing text. A number that has a digit already is a bad escape,
  even for `decode_at`, as in `'a'7` where `'` is also the prefix of three-digit numbers.
- A numeric escape's width has to hold all of its ranges, even a character that has a spelling.
- A character that can't be read is a `bad_escape` if some escape begins with it, and otherwise
  `unescaped`. If a whole number begins there, the reason is `not_a_character`.
- What a table forbids applies to the text that's encoded, and not to the table's own delimiters,
  spellings or padding, or to a Markdown block's language.
- An escape or an ending that's repeated exactly is accepted.
- A fence's mark and padding are ASCII. Everything else in a table may be any text.
- Content that a fence decodes is a slice of the input, and isn't copied.
- If my text ends with just part of an ending, appending adds the whole written one. So a last CR is
  still a fault in CSV, but with `tsv_rows` the added LF makes it an ending.
- Part of an ending, such as a lone CR in CSV, is a fault where it begins, even at the input's end.
  It's `trailing_text` after a quotation, `unquoted` in a bare field, and `unescaped` where there
  are no delimiters.
