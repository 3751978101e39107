// Why an error that's rounded up reaches its outcome.

part of conformal

// The float after a rounded error is above the exact error. So the exact sum passes the outcome,
// and rounding can't take it back past that, since the outcome is itself a float. The same goes for
// larger numbers, but the prover only follows rounding while every value is under 1e60.
proof fn rounding_up_is_enough(example: NumberExample, side: Side) {
  spec is_moderate = example.prediction.abs() <= 1e59 and example.outcome.abs() <= 1e59
  spec margin = example.spec_plain_error(side).nextafter(F64.infinity())
  claim if is_moderate { side.allows(example.prediction, margin, example.outcome) }

  if is_moderate {
    prove -3e59 <= example.spec_plain_error(side) <= 3e59
    if side != :upper {
      larger_margin_reaches_down(example.prediction, example.outcome, margin)
    }

    if side != :lower {
      larger_margin_reaches_up(example.prediction, example.outcome, margin)
    }
  }
}

proof fn larger_margin_reaches_down(prediction: F64, outcome: F64, margin: F64) {
  require prediction.abs() <= 1e59, outcome.abs() <= 1e59, margin.abs() <= 4e59
  require prediction - outcome < margin or (outcome - prediction).abs() < margin
  claim prediction - margin <= outcome

  if not (prediction - outcome < margin) { prove -margin < outcome - prediction }
}

proof fn larger_margin_reaches_up(prediction: F64, outcome: F64, margin: F64) {
  require prediction.abs() <= 1e59, outcome.abs() <= 1e59, margin.abs() <= 4e59
  require outcome - prediction < margin
  claim outcome <= prediction + margin
}
