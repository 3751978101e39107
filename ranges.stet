// Ranges around the predictions of a model that guesses a number.

part of conformal

// A prediction that the model made for something it wasn't trained on, and what really happened.
pub data NumberExample { prediction: F64, outcome: F64, group: Text = "" }

// Both ends are included. An unbounded range runs from minus infinity to infinity.
pub data Range { low: F64, high: F64 }

pub fn Range.has(self, outcome: F64) -> Bool { @low <= outcome <= @high }

pub fn Range.width(self) -> F64 { @high - @low }

// Returns true if the range rules out no outcome. One with just one infinite end still does.
pub fn Range.is_unbounded(self) -> Bool {
  claim result == (@has(-F64.infinity()) and @has(F64.infinity()))

  @low == -F64.infinity() and @high == F64.infinity()
}

Range is Shown {
  fn text(self) -> Text {
    if @is_unbounded() { "unbounded" } else { "{@low} to {@high}" }
  }
}

// Turns a model's predictions into ranges. It keeps none of the examples.
pub type RangePredictor { cutoffs: Cutoffs }

// Learns how far off the model tends to be. It fails if a number is NaN or infinite.
pub fn RangePredictor.calibrate(
  examples: [NumberExample],
  coverage: Coverage,
  grouping: Grouping = :pooled,
) -> RangePredictor fails BadExample {
  claim succeeds == examples.all(e => e.prediction.is_finite() and e.outcome.is_finite())
  claim if fails bad { is_first_bad(bad, examples.map(e => e.fault())) }
  claim if succeeds {
    every group: Text {
      peers = examples.filter(e => grouping == :pooled or e.group == group)
      is_cutoff(result.cutoff(group), peers.map(e => e.error()), coverage)
    }
  }

  claim if succeeds {
    every e in examples {
      e.prediction - e.error() <= e.outcome <= e.prediction + e.error()
    }
  }

  check_number_examples(examples)
  scored = examples.map(example => example.scored())
  proof scores_are_of_peers(examples, scored, grouping, e => e.group, e => e.error())
  RangePredictor { cutoffs: Cutoffs.pick(scored, coverage, grouping) }
}

// Returns the cutoff that a group's predictions get, and how many examples it came from.
pub fn RangePredictor.cutoff(self, group: Str = "") -> Cutoff { @cutoffs.for_group(group) }

// Returns the range for a new prediction. It fails if that's NaN or infinite.
pub fn RangePredictor.predict(self, prediction: F64, group: Str = "") -> Range fails Fault {
  claim succeeds == prediction.is_finite()
  claim if fails fault {
    fault == if prediction.is_nan() { :not_a_number } else { :infinite }
  }

  claim if succeeds { identical(result, @range_for(prediction, group)) }
  claim if succeeds {
    margin = @cutoff(group).score
    identical(result, Range { low: prediction - margin, high: prediction + margin })
  }

  if number_fault(prediction) is some(fault) { fail fault }
  @range_for(prediction, group)
}

// Counts how often later outcomes were in their ranges. Don't use the calibration examples, which
// always look good. It fails as `calibrate` does.
pub fn RangePredictor.audit(self, examples: [NumberExample]) -> Audit fails BadExample {
  claim succeeds == examples.all(e => e.prediction.is_finite() and e.outcome.is_finite())
  claim if fails bad { is_first_bad(bad, examples.map(e => e.fault())) }
  claim if succeeds { is_audit(result, examples.map(e => @judge(e))) }

  check_number_examples(examples)
  Audit.of(examples.map(example => @judge(example)))
}

fn RangePredictor.judge(self, example: NumberExample) -> Verdict {
  claim result.group == example.group
  spec told = @range_for(example.prediction, example.group)
  claim (result.landing == :covered) == (told.low <= example.outcome <= told.high)
  claim (result.landing == :below) == (example.outcome < told.low)
  claim result.landing != :not_in_set
  claim identical(result.size, told.high - told.low)

  range = @range_for(example.prediction, example.group)
  Verdict { group: example.group, landing: range.landing(example.outcome), size: range.width() }
}

fn Range.landing(self, outcome: F64) -> Landing {
  if @has(outcome) { :covered } else if outcome < @low { :below } else { :above }
}

fn RangePredictor.range_for(self, prediction: F64, group: Str) -> Range {
  range_around(prediction, @cutoff(group).score)
}

fn range_around(prediction: F64, margin: F64) -> Range {
  Range { low: prediction - margin, high: prediction + margin }
}

// What's wrong with an example. If both numbers are bad, it's the prediction's fault that's named.
spec fn NumberExample.fault(self) -> Fault? {
  suspect = if @prediction.is_finite() { @outcome } else { @prediction }
  if suspect.is_finite() { none } else if suspect.is_nan() { :not_a_number } else { :infinite }
}

fn check_number_examples(examples: [NumberExample]) fails BadExample {
  claim succeeds == examples.all(e => e.prediction.is_finite() and e.outcome.is_finite())
  claim if fails bad { is_first_bad(bad, examples.map(e => e.fault())) }

  for index, example in examples {
    fault = number_fault(example.prediction) else number_fault(example.outcome)
    if fault is some(found) { fail BadExample { index, fault: found } }
  }
}

fn number_fault(number: F64) -> Fault? {
  if number.is_nan() { :not_a_number } else if number.is_finite() { none } else { :infinite }
}
