// Scores how wrong the prediction of a number was.

part of conformal

fn NumberExample.scored(self) -> Scored { Scored { group: @group, score: @score() } }

// Returns the distance from the prediction to the outcome. Rounding can leave that just too short
// to reach back to the outcome, and then every tie with the cutoff would be a miss. So such a
// distance is rounded up instead.
fn NumberExample.score(self) -> F64 {
  claim identical(result, @error())
  claim @prediction - result <= @outcome <= @prediction + result

  distance = (@outcome - @prediction).abs()
  if range_around(@prediction, distance).has(@outcome) { return distance }

  rounded_up = distance.nextafter(F64.infinity())
  proof rounding_up_is_enough(self)
  if range_around(@prediction, rounded_up).has(@outcome) { return rounded_up }
  panic("a finite example's distance, rounded up, reaches its outcome")
}

// The float after a rounded distance is above the exact distance. So the exact sum passes the
// outcome, and rounding can't take it back past that, since the outcome is itself a float. The same
// goes for larger numbers, but the prover only follows rounding while every value is under 1e60.
proof fn rounding_up_is_enough(example: NumberExample) {
  spec is_moderate = example.prediction.abs() <= 1e59 and example.outcome.abs() <= 1e59
  spec distance = (example.outcome - example.prediction).abs()
  spec margin = distance.nextafter(F64.infinity())
  claim if is_moderate {
    example.prediction - margin <= example.outcome <= example.prediction + margin
  }

  if is_moderate {
    prove 0.0 <= distance <= 3e59
    larger_margin_reaches(example.prediction, example.outcome, margin)
  }
}

proof fn larger_margin_reaches(prediction: F64, outcome: F64, margin: F64) {
  require prediction.abs() <= 1e59, outcome.abs() <= 1e59
  require (outcome - prediction).abs() < margin <= 4e59
  claim prediction - margin <= outcome <= prediction + margin

  prove -margin < outcome - prediction < margin
}

// How far off the prediction was, in the words of the claims.
pub spec fn NumberExample.error(self) -> F64 {
  claim if @prediction.is_finite() and @outcome.is_finite() { result >= 0.0 }

  // It's the plain distance, or the very next float, and that only if the distance falls short.
  spec plain = (@outcome - @prediction).abs()
  claim if @prediction.is_finite() and @outcome.is_finite() { plain <= result }
  claim every margin: F64 { not (plain < margin < result) }
  claim if @prediction - plain <= @outcome <= @prediction + plain { result == plain }

  distance = (@outcome - @prediction).abs()
  is_enough = @prediction - distance <= @outcome <= @prediction + distance
  if is_enough { distance } else { distance.nextafter(F64.infinity()) }
}
