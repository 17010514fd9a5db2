// Escaping and quoting from tables.
//
// An `Escaper` is the encoder and decoder for an `EscapeTable`. A `Fence` is the same for a
// `FenceTable`, and wraps text without escaping it. Making either fails with a `Refusal` if its
// table is unsafe, and decoding fails with a `Fault` that says where the input is malformed.
//
// `Rows` writes and reads whole rows of fields, for a `RowTable`.

pub module

must only panic explicitly

import ./src/char_set
import ./src/escaper
import ./src/fault
import ./src/fence
import ./src/forbidden
import ./src/numerals
import ./src/numeric
import ./src/refusal
import ./src/row_failures
import ./src/rows
import ./src/spellings

pub type EscapeTable = escaper.EscapeTable
pub type Escape = spellings.Escape
pub type NumericEscape = numeric.NumericEscape
pub type CharRange = char_set.CharRange
pub type Digits = numerals.Digits
pub type Unit = numeric.Unit
pub type Escaper = escaper.Escaper

pub type FenceTable = fence.FenceTable
pub type Fence = fence.Fence

pub type RowTable = rows.RowTable
pub type Quoting = rows.Quoting
pub type Rows = rows.Rows

pub type Refusal = refusal.Refusal
pub type Fault = fault.Fault
pub type Reason = fault.Reason
pub type Unencodable = forbidden.Unencodable
pub type Restriction = forbidden.Restriction
pub type Unwritable = row_failures.Unwritable
pub type Obstacle = row_failures.Obstacle
pub type RowFault = row_failures.RowFault
