// Ranges around the predictions of a model that guesses a number.

part of conformal

// A prediction that the model made for something it wasn't trained on, and what really happened.
// `spread` is your guess at the size of its error, such as a standard deviation.
pub data NumberExample { prediction: F64, outcome: F64, group: Text = "", spread: F64? = none }

// Both ends are included. An unbounded range runs from minus infinity to infinity.
pub data Range { low: F64, high: F64 }

pub fn Range.has(self, outcome: F64) -> Bool { @low <= outcome <= @high }

// Negative cutoffs can make both ends overflow the same way. Subtracting those would give a NaN.
pub fn Range.width(self) -> F64 {
  claim if @low < @high or @low.is_finite() { identical(result, @high - @low) }
  claim if @low <= @high { result >= 0.0 }

  if @low == @high and not @low.is_finite() { F64.infinity() } else { @high - @low }
}

// Returns true if the range rules out no outcome. One with just one infinite end still does.
pub fn Range.is_unbounded(self) -> Bool {
  claim result == (@has(-F64.infinity()) and @has(F64.infinity()))

  @low == -F64.infinity() and @high == F64.infinity()
}

Range is Shown {
  fn text(self) -> Text {
    if @is_unbounded() { "unbounded" } else { "{@low} to {@high}" }
  }
}

// Turns a model's predictions into ranges. It keeps none of the examples. `has_spreads` is none
// if there weren't any. Every range is then unbounded, with or without a spread. `multiples` is
// none if there's no step.
pub type RangePredictor {
  cutoffs: ShapeCutoffs,
  has_spreads: Bool?,
  internal multiples: Multiples?,
}

// Learns how far off the model tends to be. It fails if a number is NaN or infinite, if a spread
// isn't positive, or if only some of the examples have one. With a step, each range's ends are
// rounded outward to multiples of it.
pub fn RangePredictor.calibrate(
  examples: [NumberExample],
  coverage: Coverage,
  grouping: Grouping = :pooled,
  shape: Shape = :symmetric,
  step: StepChoice = none,
) -> RangePredictor fails BadExample {
  // `setting.map(read_step)` gives this for a bad text, and it mustn't pass for no step.
  require step is not some(none)

  spec is_unmixed = examples.all(e => e.spread is none) or examples.all(e => e.spread is not none)
  claim succeeds == (examples.all(e => e.is_valid()) and is_unmixed)
  claim if fails bad {
    is_first_bad(bad, examples.map(e => e.fault(starts_with_spread(examples))))
  }

  claim if succeeds {
    result.shape() == shape
      and (result.multiples is none) == (step is none)
      and identical(result.multiples, (step else none).map(size => Multiples.new(size)))
      and (result.has_spreads is none) == examples.is_empty()
      and every e in examples { result.has_spreads == (e.spread is not none) }
  }

  claim if succeeds {
    every group: Text {
      peers = examples.filter(e => grouping == :pooled or e.group == group)
      every side: Side {
        if shape.has(side) {
          is_shape_cutoff(
            result.cutoff_on(side, group),
            peers.map(e => e.score_on(side)),
            coverage,
            shape,
          )
        }
      }
    }
  }

  claim if succeeds {
    every side: Side {
      if shape.has(side) {
        every e in examples {
          side.allows(e.prediction, margin_for(e.score_on(side), e.spread), e.outcome)
        }
      }
    }
  }

  has_spreads = starts_with_spread(examples)
  check_number_examples(examples, has_spreads)
  RangePredictor {
    cutoffs: ShapeCutoffs.pick(examples, coverage, grouping, shape),
    has_spreads: if examples.is_empty() { none } else { has_spreads },
    multiples: if step is some(some(size)) { Multiples.new(size) } else { none },
  }
}

// Returns the cutoff that a group's predictions get, and how many examples it came from. Separate
// ends have two, which differ only in their scores, and this is the upper one.
pub fn RangePredictor.cutoff(self, group: Str = "") -> Cutoff {
  match @cutoffs {
    :symmetric(cutoffs) | :upper_bound(cutoffs) | :lower_bound(cutoffs) => cutoffs.for_group(group)
    :separate_ends(_, upper) => upper.for_group(group)
  }
}

// Returns the cutoff for how far a range reaches below its prediction, or none for an upper bound.
pub fn RangePredictor.lower_cutoff(self, group: Str = "") -> Cutoff? {
  claim (result is none) == (@shape() == :upper_bound)
  claim if @shape() != :separate_ends and result is some(lower) { identical(lower, @cutoff(group)) }

  match @cutoffs {
    :symmetric(lower) | :lower_bound(lower) | :separate_ends(lower, _) => lower.for_group(group)
    :upper_bound(_) => none
  }
}

// Returns the cutoff for how far a range reaches above its prediction, or none for a lower bound.
pub fn RangePredictor.upper_cutoff(self, group: Str = "") -> Cutoff? {
  claim (result is none) == (@shape() == :lower_bound)
  claim if result is some(upper) { identical(upper, @cutoff(group)) }

  match @cutoffs {
    :symmetric(upper) | :upper_bound(upper) | :separate_ends(_, upper) => upper.for_group(group)
    :lower_bound(_) => none
  }
}

// The shape that it was calibrated with, in the words of the claims.
internal spec fn RangePredictor.shape(self) -> Shape {
  match @cutoffs {
    :symmetric(_) => :symmetric
    :upper_bound(_) => :upper_bound
    :lower_bound(_) => :lower_bound
    :separate_ends(_, _) => :separate_ends
  }
}

// The cutoff for one of the sides that its shape has, in the words of the claims.
internal spec fn RangePredictor.cutoff_on(self, side: Side, group: Str) -> Cutoff {
  if side == :lower and @lower_cutoff(group) is some(lower) { lower } else { @cutoff(group) }
}

// Returns the range for a new prediction. It takes a spread just if the held-out examples had them.
// It fails if that doesn't match, if a number is NaN or infinite, or if the spread isn't positive.
pub fn RangePredictor.predict(self, prediction: F64, group: Str = "", spread: F64? = none) -> Range
    fails Fault {
  spec is_matched = @has_spreads is none or @has_spreads == (spread is not none)
  claim succeeds == (prediction.is_finite() and is_usable(spread) and is_matched)
  claim if fails fault { first_fault(prediction, spread, is_matched) == fault }
  claim if succeeds { identical(result, @range_for(prediction, group, spread)) }
  claim if succeeds {
    below = @lower_cutoff(group).map(cutoff => margin_for(cutoff.score, spread))
    above = @upper_cutoff(group).map(cutoff => margin_for(cutoff.score, spread))
    low = below.map(margin => prediction - margin) else -F64.infinity()
    high = above.map(margin => prediction + margin) else F64.infinity()
    identical(result, Range { low, high }.rounded_to(@multiples))
  }

  needs_spread = @has_spreads else (spread is not none)
  fault = number_fault(prediction) else spread_fault(spread, needs_spread)
  if fault is some(found) { fail found }
  @range_for(prediction, group, spread)
}

// Counts how often later outcomes were in their ranges. Don't use the calibration examples, which
// always look good. It fails as `calibrate` does, or if the spreads don't match the held-out ones.
pub fn RangePredictor.audit(self, examples: [NumberExample]) -> Audit fails BadExample {
  spec expected = @has_spreads else starts_with_spread(examples)
  claim succeeds == examples.all(e => e.is_valid() and (e.spread is not none) == expected)
  claim if fails bad { is_first_bad(bad, examples.map(e => e.fault(expected))) }
  claim if succeeds { is_audit(result, examples.map(e => @judge(e))) }
  claim if succeeds { result.adds_up() }

  check_number_examples(examples, @has_spreads else starts_with_spread(examples))
  verdicts = examples.map(example => @judge(example))
  audit = Audit.of(verdicts)
  proof every_verdict_is_counted(audit, verdicts)
  audit
}

internal fn RangePredictor.judge(self, example: NumberExample) -> Verdict {
  claim result.group == example.group
  spec told = @range_for(example.prediction, example.group, example.spread)
  claim (result.landing == :covered) == (told.low <= example.outcome <= told.high)
  claim (result.landing == :below) == (example.outcome < told.low)
  claim result.landing != :not_in_set
  claim if example.is_valid() and told.is_unbounded() { result.size == F64.infinity() }
  claim identical(result.size, match @shape() {
    :symmetric | :separate_ends => told.width()
    :upper_bound => told.high - example.prediction
    :lower_bound => example.prediction - told.low
  })

  range = @range_for(example.prediction, example.group, example.spread)
  size = match @cutoffs {
    :symmetric(_) | :separate_ends(_, _) => range.width()
    :upper_bound(_) => range.high - example.prediction
    :lower_bound(_) => example.prediction - range.low
  }

  Verdict { group: example.group, landing: range.landing(example.outcome), size }
}

fn Range.landing(self, outcome: F64) -> Landing {
  if @has(outcome) { :covered } else if outcome < @low { :below } else { :above }
}

// This and the calls below are inline, since they made a pooled prediction half again as slow.
internal inline fn RangePredictor.range_for(
  self,
  prediction: F64,
  group: Str,
  spread: F64?,
) -> Range {
  @unrounded_range(prediction, group, spread).rounded_to(@multiples)
}

internal inline fn RangePredictor.unrounded_range(
  self,
  prediction: F64,
  group: Str,
  spread: F64?,
) -> Range {
  match @cutoffs {
    :symmetric(both) => Side.both.range(prediction, both.margin(group, spread))
    :upper_bound(upper) => Side.upper.range(prediction, upper.margin(group, spread))
    :lower_bound(lower) => Side.lower.range(prediction, lower.margin(group, spread))
    :separate_ends(lower, upper) => Range {
      low: prediction - lower.margin(group, spread),
      high: prediction + upper.margin(group, spread),
    }
  }
}

inline fn Cutoffs.margin(self, group: Str, spread: F64?) -> F64 {
  margin_for(@for_group(group).score, spread)
}

// Says whether an example's own numbers are good, whatever the other examples are like.
internal spec fn NumberExample.is_valid(self) -> Bool {
  @prediction.is_finite() and @outcome.is_finite() and is_usable(@spread)
}

// What's wrong with an example. The prediction is named first, then the outcome, then the spread.
spec fn NumberExample.fault(self, needs_spread: Bool) -> Fault? {
  suspect = if @prediction.is_finite() { @outcome } else { @prediction }
  first_fault(suspect, @spread, (@spread is not none) == needs_spread)
}

// What's wrong with a number, or else with a spread. `is_matched` is false if the spread is there
// and shouldn't be, or the other way around.
spec fn first_fault(number: F64, spread: F64?, is_matched: Bool) -> Fault? {
  if not number.is_finite() {
    return if number.is_nan() { :not_a_number } else { :infinite }
  }

  if spread is some(size) and size.is_nan() { return :not_a_number }
  if not is_usable(spread) { return :bad_spread }
  if is_matched { none } else if spread is none { :missing_spread } else { :unexpected_spread }
}

fn check_number_examples(examples: [NumberExample], needs_spread: Bool) fails BadExample {
  claim succeeds == examples.all(e => e.is_valid() and (e.spread is not none) == needs_spread)
  claim if fails bad { is_first_bad(bad, examples.map(e => e.fault(needs_spread))) }

  for index, example in examples {
    fault = number_fault(example.prediction)
      else number_fault(example.outcome)
      else spread_fault(example.spread, needs_spread)
    if fault is some(found) { fail BadExample { index, fault: found } }
  }
}

fn number_fault(number: F64) -> Fault? {
  if number.is_nan() { :not_a_number } else if number.is_finite() { none } else { :infinite }
}
