// An example for a model that guesses a number, and all the checking of that model's input.

part of conformal

// A prediction that the model made for something it wasn't trained on, and what really happened.
// `spread` is your guess at how far off it may be, such as a standard deviation.
pub data NumberExample { prediction: F64, outcome: F64, group: Text = "", spread: F64? = none }

// What a prediction or an example has to match. Spreads are `required` if the held-out examples had
// them, and `forbidden` if they didn't. With no held-out examples it's `undecided`, and either will
// do, since every range is then unbounded.
type SpreadRule = required | forbidden | undecided

// The first example decides a rule that's undecided.
fn SpreadRule.decided_by(self, examples: [NumberExample]) -> SpreadRule {
  claim if self == :undecided and examples.size > 0 {
    result != :undecided and result.allows(examples[0].spread)
  } else {
    result == self
  }

  if self != :undecided { return self }
  first = examples.first() else return :undecided
  if first.spread is none { :forbidden } else { :required }
}

// Fails at the first bad example. Returns the rule that they all matched.
fn check_number_examples(examples: [NumberExample], earlier_rule: SpreadRule) -> SpreadRule
    fails BadExample {
  spec decided = earlier_rule.decided_by(examples)
  claim succeeds == examples.all(e => e.is_valid() and decided.allows(e.spread))
  claim if fails bad { is_first_bad(bad, examples.map(e => e.fault(decided))) }
  claim if succeeds { result == decided }

  rule = earlier_rule.decided_by(examples)
  for index, example in examples {
    fault = number_fault(example.prediction)
      else number_fault(example.outcome)
      else spread_fault(example.spread, rule)
    if fault is some(found) { fail BadExample { index, fault: found } }
  }

  rule
}

fn prediction_fault(prediction: F64, spread: F64?, rule: SpreadRule) -> Fault? {
  number_fault(prediction) else spread_fault(spread, rule)
}

fn number_fault(number: F64) -> Fault? {
  if number.is_nan() { :not_a_number } else if number.is_finite() { none } else { :infinite }
}

fn spread_fault(spread: F64?, rule: SpreadRule) -> Fault? {
  factor = spread else return if rule == :required { :missing_spread } else { none }
  if factor.is_nan() { return :not_a_number }
  if not (0.0 < factor < F64.infinity()) { return :bad_spread }
  if rule == :forbidden { :unexpected_spread } else { none }
}

// The rest of this file says what good input is, in the words of the claims.

spec fn SpreadRule.allows(self, spread: F64?) -> Bool {
  match self {
    :required => spread is not none
    :forbidden => spread is none
    :undecided => true
  }
}

// Says whether an example's own numbers are good, whatever the other examples are like.
internal spec fn NumberExample.is_valid(self) -> Bool {
  @prediction.is_finite() and @outcome.is_finite() and is_usable(@spread)
}

// A spread is absent, or positive and finite.
internal spec fn is_usable(spread: F64?) -> Bool {
  if spread is some(factor) { factor.is_finite() and factor > 0.0 } else { true }
}

// What's wrong with an example. The prediction is named first, then the outcome, then the spread.
spec fn NumberExample.fault(self, rule: SpreadRule) -> Fault? {
  suspect = if @prediction.is_finite() { @outcome } else { @prediction }
  first_fault(suspect, @spread, rule)
}

// What's wrong with a number, or else with a spread.
spec fn first_fault(number: F64, spread: F64?, rule: SpreadRule) -> Fault? {
  if not number.is_finite() {
    return if number.is_nan() { :not_a_number } else { :infinite }
  }

  if spread is some(factor) and factor.is_nan() { return :not_a_number }
  if not is_usable(spread) { return :bad_spread }
  if rule.allows(spread) { return none }
  if spread is none { :missing_spread } else { :unexpected_spread }
}
