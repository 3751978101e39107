// Calibrates on the errors of a model that guesses a number, and gives its predictions ranges.

part of conformal

// Turns a model's predictions into ranges. It keeps none of the examples. `multiples` is none if
// there's no step.
pub type RangePredictor {
  cutoffs: ShapeCutoffs,
  spread_rule: SpreadRule,
  internal multiples: Multiples?,
}

// Learns how far off the model tends to be. It fails if a number is NaN or infinite, if a spread
// isn't positive, or if only some of the examples have one. With a step, each range's ends are
// rounded outward to multiples of it.
pub fn RangePredictor.calibrate(
  examples: [NumberExample],
  coverage: Coverage,
  grouping: Grouping = :pooled,
  shape: Shape = :symmetric,
  step: StepChoice = none,
) -> RangePredictor fails BadExample {
  // A step that was refused mustn't pass for no step.
  require step is not some(none)

  spec is_unmixed = examples.all(e => e.spread is none) or examples.all(e => e.spread is not none)
  claim succeeds == (examples.all(e => e.is_valid()) and is_unmixed)
  claim if fails bad {
    is_first_bad(bad, examples.map(e => e.fault(SpreadRule.undecided.decided_by(examples))))
  }

  claim if succeeds {
    result.shape() == shape
      and identical(result.multiples, multiples_for(step))
      and (result.spread_rule == :undecided) == examples.is_empty()
      and every e in examples { result.spread_rule.allows(e.spread) }
  }

  claim if succeeds {
    every group: Text {
      peers = examples.filter(e => is_peer(e.group, group, grouping))
      every side: Side {
        if shape.has(side) {
          is_shape_cutoff(
            result.cutoff_on(side, group),
            peers.map(e => e.spec_score(side)),
            coverage,
            shape,
          )
        }
      }
    }
  }

  claim if succeeds {
    every side: Side {
      if shape.has(side) {
        every e in examples {
          side.allows(e.prediction, margin_for(e.spec_score(side), e.spread), e.outcome)
        }
      }
    }
  }

  spread_rule = check_number_examples(examples, :undecided)
  RangePredictor {
    cutoffs: ShapeCutoffs.pick(examples, coverage, grouping, shape),
    spread_rule,
    multiples: multiples_for(step),
  }
}

// Returns the cutoff that a group's predictions get, and how many examples it came from. Separate
// ends have two, which differ only in their scores, and this is the upper one.
pub fn RangePredictor.cutoff(self, group: Str = "") -> Cutoff {
  match @cutoffs {
    :symmetric(cutoffs) | :upper_bound(cutoffs) | :lower_bound(cutoffs) => cutoffs.for_group(group)
    :separate_ends(_, upper) => upper.for_group(group)
  }
}

// Returns the cutoff for how far a range reaches below its prediction, or none for an upper bound.
pub fn RangePredictor.lower_cutoff(self, group: Str = "") -> Cutoff? {
  claim (result is none) == (@shape() == :upper_bound)
  claim if @shape() != :separate_ends and result is some(lower) { identical(lower, @cutoff(group)) }

  match @cutoffs {
    :symmetric(lower) | :lower_bound(lower) | :separate_ends(lower, _) => lower.for_group(group)
    :upper_bound(_) => none
  }
}

// Returns the cutoff for how far a range reaches above its prediction, or none for a lower bound.
pub fn RangePredictor.upper_cutoff(self, group: Str = "") -> Cutoff? {
  claim (result is none) == (@shape() == :lower_bound)
  claim if result is some(upper) { identical(upper, @cutoff(group)) }

  match @cutoffs {
    :symmetric(upper) | :upper_bound(upper) | :separate_ends(_, upper) => upper.for_group(group)
    :lower_bound(_) => none
  }
}

// The shape that it was calibrated with, in the words of the claims.
internal spec fn RangePredictor.shape(self) -> Shape {
  match @cutoffs {
    :symmetric(_) => :symmetric
    :upper_bound(_) => :upper_bound
    :lower_bound(_) => :lower_bound
    :separate_ends(_, _) => :separate_ends
  }
}

// The cutoff for one of the sides that its shape has, in the words of the claims.
internal spec fn RangePredictor.cutoff_on(self, side: Side, group: Str) -> Cutoff {
  if side == :lower and @lower_cutoff(group) is some(lower) { lower } else { @cutoff(group) }
}

// Returns the range for a new prediction. It takes a spread just if the held-out examples had them.
// It fails if that doesn't match, if a number is NaN or infinite, or if the spread isn't positive.
pub fn RangePredictor.predict(self, prediction: F64, group: Str = "", spread: F64? = none) -> Range
    fails Fault {
  claim succeeds == (prediction.is_finite() and is_usable(spread) and @spread_rule.allows(spread))
  claim if fails fault { first_fault(prediction, spread, @spread_rule) == fault }
  claim if succeeds { identical(result, @range_for(prediction, group, spread)) }
  claim if succeeds {
    below = @lower_cutoff(group).map(cutoff => margin_for(cutoff.score, spread))
    above = @upper_cutoff(group).map(cutoff => margin_for(cutoff.score, spread))
    low = below.map(margin => prediction - margin) else -F64.infinity()
    high = above.map(margin => prediction + margin) else F64.infinity()
    identical(result, Range { low, high }.rounded_to(@multiples))
  }

  if prediction_fault(prediction, spread, @spread_rule) is some(found) { fail found }
  @range_for(prediction, group, spread)
}

// This and the calls below are inline, since they made a pooled prediction half again as slow.
internal inline fn RangePredictor.range_for(
  self,
  prediction: F64,
  group: Str,
  spread: F64?,
) -> Range {
  @unrounded_range(prediction, group, spread).rounded_to(@multiples)
}

internal inline fn RangePredictor.unrounded_range(
  self,
  prediction: F64,
  group: Str,
  spread: F64?,
) -> Range {
  match @cutoffs {
    :symmetric(both) => Side.both.range(prediction, both.margin(group, spread))
    :upper_bound(upper) => Side.upper.range(prediction, upper.margin(group, spread))
    :lower_bound(lower) => Side.lower.range(prediction, lower.margin(group, spread))
    :separate_ends(lower, upper) => Range {
      low: prediction - lower.margin(group, spread),
      high: prediction + upper.margin(group, spread),
    }
  }
}

inline fn Cutoffs.margin(self, group: Str, spread: F64?) -> F64 {
  margin_for(@for_group(group).score, spread)
}
