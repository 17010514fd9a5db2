// Escaping and quoting from tables.
//
// An `Escaper` is the encoder and decoder for an `EscapeTable`. Making one fails with a `Refusal`
// if its table is unsafe, and decoding fails with a `Fault` that says where the input is malformed.

pub module

import ./src/escaper
import ./src/fault
import ./src/refusal
import ./src/spellings

pub type EscapeTable = escaper.EscapeTable
pub type Escape = spellings.Escape
pub type Escaper = escaper.Escaper

pub type Refusal = refusal.Refusal
pub type Fault = fault.Fault
pub type Reason = fault.Reason
