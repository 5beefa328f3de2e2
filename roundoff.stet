// Bounds the rounding error of a formula over ranges of its inputs.

pub module

import scan
import ./src/formula as formulas
import ./src/parser

pub type Formula = formulas.Formula
pub type Operator = formulas.Operator
pub type ParseError = scan.ParseError

// Reads a formula made of numbers, names, + - * /, parentheses and sqrt(…).
pub fn parse(text: Str) -> Formula fails ParseError { parser.parse(text) }
