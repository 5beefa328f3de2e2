// Bounds the rounding error of a formula over ranges of its inputs.

pub module

import ./src/formula as formulas

pub type Formula = formulas.Formula
pub type Operator = formulas.Operator
