// Scores how wrong the prediction of a number was.

part of conformal

fn NumberExample.scored(self, side: Side) -> Scored {
  Scored { group: @group, score: @score(side) }
}

// Returns the error, divided by the spread if there is one. That division and the multiplication
// that undoes it both round up, so the margin that comes back is never less than the error.
fn NumberExample.score(self, side: Side) -> F64 {
  claim identical(result, @score_on(side))
  claim side.allows(@prediction, margin_for(result, @spread), @outcome)

  error = @rounded_error(side)
  spread = @spread else return error
  score = divide_up(error, spread)
  if side.range(@prediction, multiply_up(score, spread)).has(@outcome) { return score }
  panic("a score, times its own spread, reaches its outcome")
}

// Returns how far the outcome was past the prediction on this side. For just one side, that's
// negative if it was on the other.
fn NumberExample.plain_error(self, side: Side) -> F64 {
  match side {
    :lower => @prediction - @outcome
    :upper => @outcome - @prediction
    :both => (@outcome - @prediction).abs()
  }
}

// Rounding can leave an error just too short to reach back to the outcome, and then every tie with
// the cutoff would be a miss. So such an error is rounded up instead.
fn NumberExample.rounded_error(self, side: Side) -> F64 {
  claim identical(result, @error_on(side))
  claim side.allows(@prediction, result, @outcome)

  plain = @plain_error(side)
  if side.range(@prediction, plain).has(@outcome) { return plain }

  rounded_up = plain.nextafter(F64.infinity())
  proof rounding_up_is_enough(self, side)
  if side.range(@prediction, rounded_up).has(@outcome) { return rounded_up }
  panic("a finite example's error, rounded up, reaches its outcome")
}

// The float after a rounded error is above the exact error. So the exact sum passes the outcome,
// and rounding can't take it back past that, since the outcome is itself a float. The same goes for
// larger numbers, but the prover only follows rounding while every value is under 1e60.
proof fn rounding_up_is_enough(example: NumberExample, side: Side) {
  spec is_moderate = example.prediction.abs() <= 1e59 and example.outcome.abs() <= 1e59
  spec margin = example.distance(side).nextafter(F64.infinity())
  claim if is_moderate { side.allows(example.prediction, margin, example.outcome) }

  if is_moderate {
    prove -3e59 <= example.distance(side) <= 3e59
    if side != :upper {
      larger_margin_reaches_down(example.prediction, example.outcome, margin)
    }

    if side != :lower {
      larger_margin_reaches_up(example.prediction, example.outcome, margin)
    }
  }
}

proof fn larger_margin_reaches_down(prediction: F64, outcome: F64, margin: F64) {
  require prediction.abs() <= 1e59, outcome.abs() <= 1e59, margin.abs() <= 4e59
  require prediction - outcome < margin or (outcome - prediction).abs() < margin
  claim prediction - margin <= outcome

  if not (prediction - outcome < margin) { prove -margin < outcome - prediction }
}

proof fn larger_margin_reaches_up(prediction: F64, outcome: F64, margin: F64) {
  require prediction.abs() <= 1e59, outcome.abs() <= 1e59, margin.abs() <= 4e59
  require outcome - prediction < margin
  claim outcome <= prediction + margin
}

// The error before it's rounded up, in the words of the claims. It has a sign unless it's for both.
internal spec fn NumberExample.distance(self, side: Side) -> F64 {
  if side == :lower { return @prediction - @outcome }
  if side == :upper { @outcome - @prediction } else { (@outcome - @prediction).abs() }
}

// How far off the prediction was, in the words of the claims.
pub spec fn NumberExample.error(self) -> F64 { @error_on(:both) }

// The same for any side.
internal spec fn NumberExample.error_on(self, side: Side) -> F64 {
  claim if @prediction.is_finite() and @outcome.is_finite() and side == :both { result >= 0.0 }

  // It's the plain distance, or the very next float, and that only if the distance falls short.
  spec plain = @distance(side)
  claim if @prediction.is_finite() and @outcome.is_finite() { plain <= result }
  claim every margin: F64 { not (plain < margin < result) }
  claim if side.allows(@prediction, plain, @outcome) { result == plain }

  distance = @distance(side)
  is_enough = side.allows(@prediction, distance, @outcome)
  if is_enough { distance } else { distance.nextafter(F64.infinity()) }
}

// An example's score, in the words of the claims.
internal spec fn NumberExample.score_on(self, side: Side) -> F64 {
  claim if @is_valid() { not result.is_nan() }

  if @spread is some(spread) { divide_up(@error_on(side), spread) } else { @error_on(side) }
}
