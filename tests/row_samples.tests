// The tables that small_row_worlds.tests tries, both safe and unsafe.

import quoting { CharRange, Escape, EscapeTable, Escaper, NumericEscape, RowTable }
import quoting/presets
import ./helpers { bom, joinings, piped_rows }

// Two of these begin with the same byte, and one is a digit.
pub const alphabet: [Str] = ["a", "é", "è", "1"]

fn small_field_tables() -> List<EscapeTable> {
  ranges: List<CharRange> = [CharRange { first: '1', last: 'a' }]
  numbers = NumericEscape { ranges, prefix: "a", digits: :octal, width: 3 }
  rests: List<EscapeTable> = [
    EscapeTable { escapes: [Escape { char: 'a', spelling: "aa" }] },
    EscapeTable {
      escapes: [Escape { char: 'a', spelling: "aé" }, Escape { char: 'é', spelling: "a1" }],
    },
    EscapeTable {
      escapes: [
        Escape { char: 'a', spelling: "aa" },
        Escape { char: 'é', spelling: "aé" },
        Escape { char: 'è', spelling: "aèé" },
        Escape { char: '1', spelling: "a1" },
      ],
    },
    EscapeTable { numeric: numbers, escapes: [Escape { char: 'é', spelling: "aé" }] },
  ]

  var tables = List<EscapeTable>()
  for rest in rests {
    for (open, close) in [("", ""), ("a", ""), ("", "a"), ("a", "a"), ("é1", "a"), ("1", "é")] {
      tables.push(EscapeTable { ..rest, open, close })
    }
  }

  tables.filter(table => (Escaper(table).encode("") == table.open + table.close) catch _ { false })
}

pub fn small_row_tables() -> List<RowTable> {
  var tables = List<RowTable>()
  for fields in small_field_tables() {
    for separator in alphabet.join("").chars {
      for ending in joinings(2, alphabet) {
        table = RowTable { fields, separator, ending, quoting: :when_needed }
        tables.push(table)
        for other in ["è", "1é"] { tables.push(RowTable { ..table, other_endings: [other] }) }
      }
    }
  }

  tables
}

// U+FEFF is ordinary in some of these, and in others it's escaped, structural or a delimiter.
pub fn tables_for_bom() -> List<RowTable> {
  escapes = piped_rows.fields.escapes + [Escape { char: '\u{feff}', spelling: `\a` }]
  led_by_bom: List<Escape> = [
    Escape { char: '\u{feff}', spelling: "{bom}{bom}" },
    Escape { char: '|', spelling: "{bom}a" },
    Escape { char: '\n', spelling: "{bom}|" },
  ]

  var tables = List<RowTable>()
  for fields in [
    presets.csv,
    EscapeTable { ..presets.csv, open: bom },
    piped_rows.fields,
    EscapeTable { escapes },
    EscapeTable { escapes: led_by_bom },
  ] {
    for (separator, ending) in [('|', "\n"), ('\u{feff}', "\n"), ('|', bom)] {
      table = RowTable { fields, separator, ending, quoting: :when_needed }
      tables.extend([table, RowTable { ..table, skips_byte_order_mark: true }])
    }
  }

  tables
}
