// The steps that lead from each side's cutoff to a range, for any shape and spread.

part of proved

proof fn every_cutoff_rises(
  first: RangePredictor,
  second: RangePredictor,
  examples: [NumberExample],
  lower: Coverage,
  higher: Coverage,
  grouping: Grouping,
  group: Text,
) {
  spec shape = first.shape()

  require lower <= higher
  require every side: Side {
    scores = scores_on(side, examples, grouping, group)
    if shape.has(side) {
      is_shape_cutoff(first.cutoff_on(side, group), scores, lower, shape)
        and is_shape_cutoff(second.cutoff_on(side, group), scores, higher, shape)
    }
  }

  claim every side: Side {
    if shape.has(side) {
      first.cutoff_on(side, group).score <= second.cutoff_on(side, group).score
    }
  } by {
    cutoff_rises(
      first.cutoff_on(side, group),
      second.cutoff_on(side, group),
      scores_on(side, examples, grouping, group),
      lower,
      higher,
      shape,
    )
  }
}

// Says that a higher score never moves an end inward.
spec fn widens(prediction: F64, spread: F64?, small: F64, large: F64) -> Bool {
  narrow = margin_for(small, spread)
  wide = margin_for(large, spread)
  not (small <= large)
    or (prediction - wide <= prediction - narrow and prediction + narrow <= prediction + wide)
}

proof fn rounding_keeps_order(prediction: F64, spread: F64?, small: F64, large: F64) {
  claim if prediction.is_finite() and is_usable(spread) { widens(prediction, spread, small, large) }

  if small <= large and is_usable(spread) and spread is some(factor) {
    multiplying_up_keeps_order(small, large, factor)
  }
}

// The same for the cutoffs of two predictors, at both ends.
proof fn higher_cutoffs_widen(
  first: RangePredictor,
  second: RangePredictor,
  prediction: F64,
  group: Text,
  spread: F64?,
) {
  require prediction.is_finite(), is_usable(spread), first.shape() == second.shape()
  require every side: Side {
    if first.shape().has(side) {
      first.cutoff_on(side, group).score <= second.cutoff_on(side, group).score
    }
  }

  spec narrow = first.unrounded_range(prediction, group, spread)
  spec wide = second.unrounded_range(prediction, group, spread)
  claim wide.low <= narrow.low and narrow.high <= wide.high
  claim if identical(first.multiples, second.multiples) {
    second.range_for(prediction, group, spread).low
        <= first.range_for(prediction, group, spread).low
      and first.range_for(prediction, group, spread).high
        <= second.range_for(prediction, group, spread).high
  }

  rounding_keeps_order(
    prediction,
    spread,
    first.cutoff_on(:lower, group).score,
    second.cutoff_on(:lower, group).score,
  )
  rounding_keeps_order(
    prediction,
    spread,
    first.cutoff_on(:upper, group).score,
    second.cutoff_on(:upper, group).score,
  )
  a_step_keeps_order(
    first.unrounded_range(prediction, group, spread),
    second.unrounded_range(prediction, group, spread),
    first.multiples,
  )
}

proof fn infinite_cutoffs_rule_nothing_out(
  predictor: RangePredictor,
  prediction: F64,
  group: Text,
  spread: F64?,
) {
  require prediction.is_finite(), is_usable(spread)

  spec are_infinite = every side: Side {
    if predictor.shape().has(side) { predictor.cutoff_on(side, group).score == F64.infinity() }
  }

  spec range = predictor.range_for(prediction, group, spread)
  claim if are_infinite {
    range.low == -F64.infinity() and range.high == F64.infinity()
  }

  unrounded = predictor.unrounded_range(prediction, group, spread)
  prove if are_infinite {
    unrounded.low == -F64.infinity() and unrounded.high == F64.infinity()
  }

  a_step_only_widens(unrounded, predictor.multiples)
}

proof fn higher_score_reaches(new: NumberExample, side: Side, small: F64, large: F64) {
  require new.is_valid()
  claim if small <= large and is_within(new, side, small) { is_within(new, side, large) }

  rounding_keeps_order(new.prediction, new.spread, small, large)
}

proof fn side_decides(
  new: NumberExample,
  side: Side,
  cutoff: Cutoff,
  scores: [F64],
  coverage: Coverage,
  shape: Shape,
) {
  require new.is_valid(), is_shape_cutoff(cutoff, scores, coverage, shape)
  require every score in scores { not score.is_nan() }
  claim is_within(new, side, cutoff.score) != is_out_of_reach(new, scores, side, coverage, shape)

  prove not cutoff.score.is_nan()
  prove every score in scores {
    if is_within(new, side, cutoff.score) {
      is_within(new, side, score) or score < cutoff.score
    } else {
      not (is_within(new, side, score) and score <= cutoff.score)
    }
  } by {
    higher_score_reaches(new, side, score, cutoff.score)
    higher_score_reaches(new, side, cutoff.score, score)
  }

  cutoff_decides(cutoff, scores, coverage, shape, score => is_within(new, side, score))
}

// Before any step, an outcome is in its range just when each of the shape's cutoffs reaches it.
proof fn sides_make_the_range(predictor: RangePredictor, new: NumberExample) {
  require new.is_valid()

  spec range = predictor.unrounded_range(new.prediction, new.group, new.spread)
  spec lower = is_within(new, :lower, predictor.cutoff_on(:lower, new.group).score)
  spec upper = is_within(new, :upper, predictor.cutoff_on(:upper, new.group).score)
  claim match predictor.shape() {
    :symmetric =>
      range.has(new.outcome) == is_within(new, :both, predictor.cutoff_on(:both, new.group).score)
    :upper_bound => range.has(new.outcome) == upper
    :lower_bound => range.has(new.outcome) == lower
    :separate_ends => (range.low <= new.outcome) == lower and (new.outcome <= range.high) == upper
  }
}

proof fn too_few_are_closer(
  peers: [NumberExample],
  side: Side,
  cutoff: Cutoff,
  margin: F64,
  coverage: Coverage,
  shape: Shape,
) {
  require every e in peers { e.is_valid() and e.spread is none }
  require is_shape_cutoff(cutoff, peers.map(e => e.spec_score(side)), coverage, shape),
    margin < cutoff.score
  claim not reaches(
    peers.count(e => e.spec_plain_error(side) < margin),
    peers.size,
    coverage,
    shape,
  )

  prove every e in peers {
    if e.spec_plain_error(side) < margin { e.spec_score(side) < cutoff.score }
  }
}
