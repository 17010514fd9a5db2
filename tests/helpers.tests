import quoting { Escape, EscapeTable, Escaper, Fault, RowFault, RowTable, Rows }
import quoting/presets

pub type Decoded = text(Text) | fault(Fault)

pub fn real_decode(escaper: Escaper, input: Str) -> Decoded {
  Decoded.text(escaper.decode(input)) catch fault { Decoded.fault(fault) }
}

pub type Reading = rows(List<List<Text>>) | fault(RowFault)

pub fn real_read(rows: Rows, input: Str) -> Reading {
  Reading.rows(rows.read(input)) catch fault { Reading.fault(fault) }
}

// The byte order mark.
pub const bom = "\u{feff}"

// Every text that's made of at most `count` of the parts.
pub fn joinings(count: Size, parts: [Str]) -> List<Text> {
  var texts: List<Text> = [""]
  for _ in 0..count {
    texts = [""] + texts.flat_map(text => parts.map(part => text + part))
  }

  texts
}

// Its separator is also the second character of an escape.
pub const piped_rows: RowTable = RowTable {
  fields: EscapeTable {
    escapes: [
      Escape { char: '\\', spelling: `\\` },
      Escape { char: '|', spelling: `\|` },
      Escape { char: '\n', spelling: `\n` },
    ],
  },
  separator: '|',
  ending: "\n",
}

pub const shell_rows: RowTable = RowTable { fields: presets.shell, separator: ' ', ending: "\n" }
