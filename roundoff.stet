// Bounds the rounding error of a formula over ranges of its inputs.

pub module

import scan
import ./src/analysis as analyses
import ./src/bad_input
import ./src/blame
import ./src/close
import ./src/estimate
import ./src/formula as formulas
import ./src/inputs as input_ranges
import ./src/parser
import ./src/pieces
import ./src/precision as precisions
import ./src/program
import ./src/range
import ./src/search

pub type Formula = formulas.Formula
pub type Operator = formulas.Operator
pub type ParseError = scan.ParseError
pub type Input = input_ranges.Input
pub type Refusal = input_ranges.Refusal
pub type Precision = precisions.Precision
pub type Range = range.Range
pub type Analysis = analyses.Analysis
pub type Blame = blame.Blame
pub type Warning = analyses.Warning
pub type Hazard = estimate.Hazard
pub type Rewrite = search.Rewrite
pub type CloseAnalysis = close.CloseAnalysis
pub type Piece = pieces.Piece
pub type BadInput = bad_input.BadInput
pub type CloseRewrite = search.CloseRewrite

// Reads a formula made of numbers, names, + - * /, parentheses and sqrt(…).
pub fn parse(text: Str) -> Formula fails ParseError { parser.parse(text) }

// Bounds the error of working out a formula in this precision, one rounded operation at a time, for
// any inputs within their ranges.
pub fn analyze(formula: Formula, inputs: [Input], precision: Precision) -> Analysis fails Refusal {
  claim succeeds == input_ranges.are_acceptable(formula, inputs, precision)
  claim if succeeds {
    blame.is_ranked(result.blame) and blame.accounts_for(result.blame, result.error_bound)
  }

  claim if succeeds { result.has_bound_or_warning() }
  claim if succeeds and result.warnings.is_empty() { program.is_safe(formula, inputs, precision) }

  analyses.analyze(formula, inputs, precision)
}

// Returns the best version found that's mathematically equal to the formula on these ranges, or
// none if no version with a strictly smaller bound was found.
pub fn improve(formula: Formula, inputs: [Input], precision: Precision) -> Rewrite? fails Refusal {
  claim succeeds == input_ranges.are_acceptable(formula, inputs, precision)
  claim if succeeds and result is some(rewrite) {
    identical(rewrite.analysis, analyze(rewrite.formula, inputs, precision))
      and rewrite.analysis.error_bound < analyze(formula, inputs, precision).error_bound
  }

  search.improve(formula, inputs, precision)
}

// Cuts the ranges into at most `max_pieces` pieces, and analyzes each. That tightens the bound and
// clears false warnings, above all where a name occurs twice over a wide range.
pub fn analyze_closely(
  formula: Formula,
  inputs: [Input],
  precision: Precision,
  max_pieces: Int,
) -> CloseAnalysis fails Refusal {
  claim succeeds == (max_pieces >= 1 and input_ranges.are_acceptable(formula, inputs, precision))
  claim if succeeds {
    1 <= result.pieces.size <= max_pieces and result.covers(inputs, precision)
  }

  claim if succeeds {
    result.has_largest_bound_first() and blame.is_ranked(result.blame)
  }

  claim if succeeds { result.has_bound_or_warning() }
  claim if succeeds {
    every piece in result.pieces { piece.is_sound(formula, precision) }
  }

  claim if succeeds and result.warnings.is_empty() { program.is_safe(formula, inputs, precision) }

  close.analyze_closely(formula, inputs, precision, max_pieces)
}

// Like `improve`, but a version has to have a strictly smaller close bound at this limit.
pub fn improve_closely(
  formula: Formula,
  inputs: [Input],
  precision: Precision,
  max_pieces: Int,
) -> CloseRewrite? fails Refusal {
  claim succeeds == (max_pieces >= 1 and input_ranges.are_acceptable(formula, inputs, precision))
  claim if succeeds and result is some(rewrite) {
    identical(rewrite.analysis, analyze_closely(rewrite.formula, inputs, precision, max_pieces))
      and rewrite.analysis.error_bound
        < analyze_closely(formula, inputs, precision, max_pieces).error_bound
  }

  search.improve_closely(formula, inputs, precision, max_pieces)
}
