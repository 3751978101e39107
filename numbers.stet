// An example for a model that guesses a number, and all the checking of that model's input.

part of conformal

// A prediction that the model made for something it wasn't trained on, and what really happened.
// `spread` is your guess at the size of its error, such as a standard deviation.
pub data NumberExample { prediction: F64, outcome: F64, group: Text = "", spread: F64? = none }

// The first example decides whether they should all have a spread.
fn starts_with_spread(examples: [NumberExample]) -> Bool {
  examples.size > 0 and examples[0].spread is not none
}

fn check_number_examples(examples: [NumberExample], needs_spread: Bool) fails BadExample {
  claim succeeds == examples.all(e => e.is_valid() and (e.spread is not none) == needs_spread)
  claim if fails bad { is_first_bad(bad, examples.map(e => e.fault(needs_spread))) }

  for index, example in examples {
    fault = number_fault(example.prediction)
      else number_fault(example.outcome)
      else spread_fault(example.spread, needs_spread)
    if fault is some(found) { fail BadExample { index, fault: found } }
  }
}

fn number_fault(number: F64) -> Fault? {
  if number.is_nan() { :not_a_number } else if number.is_finite() { none } else { :infinite }
}

fn spread_fault(spread: F64?, needs_spread: Bool) -> Fault? {
  size = spread else return if needs_spread { :missing_spread } else { none }
  if size.is_nan() { return :not_a_number }
  if not (0.0 < size < F64.infinity()) { return :bad_spread }
  if needs_spread { none } else { :unexpected_spread }
}

// Says whether an example's own numbers are good, whatever the other examples are like.
internal spec fn NumberExample.is_valid(self) -> Bool {
  @prediction.is_finite() and @outcome.is_finite() and is_usable(@spread)
}

// A spread is absent, or positive and finite.
internal spec fn is_usable(spread: F64?) -> Bool {
  if spread is some(size) { size.is_finite() and size > 0.0 } else { true }
}

// What's wrong with an example. The prediction is named first, then the outcome, then the spread.
spec fn NumberExample.fault(self, needs_spread: Bool) -> Fault? {
  suspect = if @prediction.is_finite() { @outcome } else { @prediction }
  first_fault(suspect, @spread, (@spread is not none) == needs_spread)
}

// What's wrong with a number, or else with a spread. `is_matched` is false if the spread is there
// and shouldn't be, or the other way around.
spec fn first_fault(number: F64, spread: F64?, is_matched: Bool) -> Fault? {
  if not number.is_finite() {
    return if number.is_nan() { :not_a_number } else { :infinite }
  }

  if spread is some(size) and size.is_nan() { return :not_a_number }
  if not is_usable(spread) { return :bad_spread }
  if is_matched { none } else if spread is none { :missing_spread } else { :unexpected_spread }
}
