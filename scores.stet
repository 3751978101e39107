// Scores how wrong the prediction of a number was. A plain error is rounded up if it has to be, and
// then divided by any spread.
//
// Each of those three stages claims to equal the `spec_` function of the same name, which follows
// it. Other claims speak only of the specs. Keep each pair apart, so that one slip can't change
// both.

part of conformal

// Returns how far the outcome was past the prediction on this side. For just one side, that's
// negative if it was on the other.
fn NumberExample.plain_error(self, side: Side) -> F64 {
  claim identical(result, @spec_plain_error(side))

  match side {
    :lower => @prediction - @outcome
    :upper => @outcome - @prediction
    :both => (@outcome - @prediction).abs()
  }
}

internal spec fn NumberExample.spec_plain_error(self, side: Side) -> F64 {
  if side == :lower { return @prediction - @outcome }
  if side == :upper { @outcome - @prediction } else { (@outcome - @prediction).abs() }
}

// Rounding can leave an error just too short to reach back to the outcome, and then every tie with
// the cutoff would be a miss. So such an error is rounded up instead.
fn NumberExample.rounded_error(self, side: Side) -> F64 {
  claim identical(result, @spec_rounded_error(side))
  claim side.allows(@prediction, result, @outcome)

  plain = @plain_error(side)
  if side.range(@prediction, plain).has(@outcome) { return plain }

  rounded_up = plain.nextafter(F64.infinity())
  proof rounding_up_is_enough(self, side)
  if side.range(@prediction, rounded_up).has(@outcome) { return rounded_up }
  panic("a finite example's error, rounded up, reaches its outcome")
}

internal spec fn NumberExample.spec_rounded_error(self, side: Side) -> F64 {
  claim if @prediction.is_finite() and @outcome.is_finite() and side == :both { result >= 0.0 }

  // It's the plain error, or the very next float, and that only if the plain one falls short.
  spec plain = @spec_plain_error(side)
  claim if @prediction.is_finite() and @outcome.is_finite() { plain <= result }
  claim every margin: F64 { not (plain < margin < result) }
  claim if side.allows(@prediction, plain, @outcome) { result == plain }

  error = @spec_plain_error(side)
  is_enough = side.allows(@prediction, error, @outcome)
  if is_enough { error } else { error.nextafter(F64.infinity()) }
}

// Returns the error, divided by the spread if there is one. That division and the multiplication
// that undoes it both round up, so the margin that comes back is never less than the error.
fn NumberExample.score(self, side: Side) -> F64 {
  claim identical(result, @spec_score(side))
  claim side.allows(@prediction, margin_for(result, @spread), @outcome)

  error = @rounded_error(side)
  spread = @spread else return error
  score = divide_up(error, spread)
  if side.range(@prediction, multiply_up(score, spread)).has(@outcome) { return score }
  panic("a score, times its own spread, reaches its outcome")
}

internal spec fn NumberExample.spec_score(self, side: Side) -> F64 {
  claim if @is_valid() { not result.is_nan() }

  if @spread is some(spread) {
    divide_up(@spec_rounded_error(side), spread)
  } else {
    @spec_rounded_error(side)
  }
}

fn NumberExample.scored(self, side: Side) -> Scored {
  Scored { group: @group, score: @score(side) }
}
