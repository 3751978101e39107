// Ranges around the predictions of a model that guesses a number.

part of conformal

// A prediction that the model made for something it wasn't trained on, and what really happened.
pub data NumberExample { prediction: F64, outcome: F64, group: Text = "" }

// Both ends are included. An unbounded range runs from minus infinity to infinity.
pub data Range { low: F64, high: F64 }

pub fn Range.has(self, outcome: F64) -> Bool { @low <= outcome <= @high }

// Negative cutoffs can make both ends overflow the same way. Subtracting those would give a NaN.
pub fn Range.width(self) -> F64 {
  claim if @low < @high or @low.is_finite() { identical(result, @high - @low) }
  claim if @low <= @high { result >= 0.0 }

  if @low == @high and not @low.is_finite() { F64.infinity() } else { @high - @low }
}

// Returns true if the range rules out no outcome. One with just one infinite end still does.
pub fn Range.is_unbounded(self) -> Bool {
  claim result == (@has(-F64.infinity()) and @has(F64.infinity()))

  @low == -F64.infinity() and @high == F64.infinity()
}

Range is Shown {
  fn text(self) -> Text {
    if @is_unbounded() { "unbounded" } else { "{@low} to {@high}" }
  }
}

// Turns a model's predictions into ranges. It keeps none of the examples.
pub type RangePredictor { cutoffs: ShapeCutoffs }

// Learns how far off the model tends to be. It fails if a number is NaN or infinite.
pub fn RangePredictor.calibrate(
  examples: [NumberExample],
  coverage: Coverage,
  grouping: Grouping = :pooled,
  shape: Shape = :symmetric,
) -> RangePredictor fails BadExample {
  claim succeeds == examples.all(e => e.prediction.is_finite() and e.outcome.is_finite())
  claim if fails bad { is_first_bad(bad, examples.map(e => e.fault())) }
  claim if succeeds { result.shape() == shape }
  claim if succeeds {
    every group: Text {
      peers = examples.filter(e => grouping == :pooled or e.group == group)
      every side: Side {
        if shape.has(side) {
          is_shape_cutoff(
            result.cutoff_on(side, group),
            peers.map(e => e.error_on(side)),
            coverage,
            shape,
          )
        }
      }
    }
  }

  claim if succeeds {
    every side: Side {
      if shape.has(side) {
        every e in examples { side.allows(e.prediction, e.error_on(side), e.outcome) }
      }
    }
  }

  check_number_examples(examples)
  RangePredictor { cutoffs: ShapeCutoffs.pick(examples, coverage, grouping, shape) }
}

// Returns the cutoff that a group's predictions get, and how many examples it came from. Separate
// ends have two, which differ only in their scores, and this is the upper one.
pub fn RangePredictor.cutoff(self, group: Str = "") -> Cutoff {
  match @cutoffs {
    :symmetric(cutoffs) | :upper_bound(cutoffs) | :lower_bound(cutoffs) => cutoffs.for_group(group)
    :separate_ends(_, upper) => upper.for_group(group)
  }
}

// Returns the cutoff for how far a range reaches below its prediction, or none for an upper bound.
pub fn RangePredictor.lower_cutoff(self, group: Str = "") -> Cutoff? {
  match @cutoffs {
    :symmetric(lower) | :lower_bound(lower) | :separate_ends(lower, _) => lower.for_group(group)
    :upper_bound(_) => none
  }
}

// Returns the cutoff for how far a range reaches above its prediction, or none for a lower bound.
pub fn RangePredictor.upper_cutoff(self, group: Str = "") -> Cutoff? {
  match @cutoffs {
    :symmetric(upper) | :upper_bound(upper) | :separate_ends(_, upper) => upper.for_group(group)
    :lower_bound(_) => none
  }
}

// The shape that it was calibrated with, in the words of the claims.
internal spec fn RangePredictor.shape(self) -> Shape {
  match @cutoffs {
    :symmetric(_) => :symmetric
    :upper_bound(_) => :upper_bound
    :lower_bound(_) => :lower_bound
    :separate_ends(_, _) => :separate_ends
  }
}

// The cutoff for one of the sides that its shape has, in the words of the claims.
internal spec fn RangePredictor.cutoff_on(self, side: Side, group: Str) -> Cutoff {
  if side == :lower and @lower_cutoff(group) is some(lower) { lower } else { @cutoff(group) }
}

// Returns the range for a new prediction. It fails if that's NaN or infinite.
pub fn RangePredictor.predict(self, prediction: F64, group: Str = "") -> Range fails Fault {
  claim succeeds == prediction.is_finite()
  claim if fails fault {
    fault == if prediction.is_nan() { :not_a_number } else { :infinite }
  }

  claim if succeeds { identical(result, @range_for(prediction, group)) }
  claim if succeeds {
    low = @lower_cutoff(group).map(cutoff => prediction - cutoff.score) else -F64.infinity()
    high = @upper_cutoff(group).map(cutoff => prediction + cutoff.score) else F64.infinity()
    identical(result, Range { low, high })
  }

  if number_fault(prediction) is some(fault) { fail fault }
  @range_for(prediction, group)
}

// Counts how often later outcomes were in their ranges. Don't use the calibration examples, which
// always look good. It fails as `calibrate` does.
pub fn RangePredictor.audit(self, examples: [NumberExample]) -> Audit fails BadExample {
  claim succeeds == examples.all(e => e.prediction.is_finite() and e.outcome.is_finite())
  claim if fails bad { is_first_bad(bad, examples.map(e => e.fault())) }
  claim if succeeds { is_audit(result, examples.map(e => @judge(e))) }

  check_number_examples(examples)
  Audit.of(examples.map(example => @judge(example)))
}

fn RangePredictor.judge(self, example: NumberExample) -> Verdict {
  claim result.group == example.group
  spec told = @range_for(example.prediction, example.group)
  claim (result.landing == :covered) == (told.low <= example.outcome <= told.high)
  claim (result.landing == :below) == (example.outcome < told.low)
  claim result.landing != :not_in_set
  claim identical(result.size, match @shape() {
    :symmetric | :separate_ends => told.width()
    :upper_bound => (told.high - example.prediction).abs()
    :lower_bound => (example.prediction - told.low).abs()
  })

  range = @range_for(example.prediction, example.group)
  size = match @cutoffs {
    :symmetric(_) | :separate_ends(_, _) => range.width()
    :upper_bound(_) => (range.high - example.prediction).abs()
    :lower_bound(_) => (example.prediction - range.low).abs()
  }

  Verdict { group: example.group, landing: range.landing(example.outcome), size }
}

fn Range.landing(self, outcome: F64) -> Landing {
  if @has(outcome) { :covered } else if outcome < @low { :below } else { :above }
}

fn RangePredictor.range_for(self, prediction: F64, group: Str) -> Range {
  match @cutoffs {
    :symmetric(both) => Side.both.range(prediction, both.for_group(group).score)
    :upper_bound(upper) => Side.upper.range(prediction, upper.for_group(group).score)
    :lower_bound(lower) => Side.lower.range(prediction, lower.for_group(group).score)
    :separate_ends(lower, upper) => Range {
      low: prediction - lower.for_group(group).score,
      high: prediction + upper.for_group(group).score,
    }
  }
}

// What's wrong with an example. If both numbers are bad, it's the prediction's fault that's named.
spec fn NumberExample.fault(self) -> Fault? {
  suspect = if @prediction.is_finite() { @outcome } else { @prediction }
  if suspect.is_finite() { none } else if suspect.is_nan() { :not_a_number } else { :infinite }
}

fn check_number_examples(examples: [NumberExample]) fails BadExample {
  claim succeeds == examples.all(e => e.prediction.is_finite() and e.outcome.is_finite())
  claim if fails bad { is_first_bad(bad, examples.map(e => e.fault())) }

  for index, example in examples {
    fault = number_fault(example.prediction) else number_fault(example.outcome)
    if fault is some(found) { fail BadExample { index, fault: found } }
  }
}

fn number_fault(number: F64) -> Fault? {
  if number.is_nan() { :not_a_number } else if number.is_finite() { none } else { :infinite }
}
