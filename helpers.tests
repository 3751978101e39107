// Builds the examples that the tests share.
import ./conformal { NumberExample }

pub fn example(
  prediction: F64,
  outcome: F64,
  group: Str = "",
  spread: F64? = none,
) -> NumberExample {
  NumberExample { prediction, outcome, group, spread }
}

// Returns an example for each outcome, all with the same prediction.
pub fn predicted_at(prediction: F64, outcomes: [F64], group: Str = "") -> List<NumberExample> {
  outcomes.map(outcome => example(prediction, outcome, group))
}
