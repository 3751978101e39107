// Builds the examples that the tests share.
import ./conformal { NumberExample }

pub fn example(
  prediction: F64,
  outcome: F64,
  group: Str = "",
  spread: F64? = none,
) -> NumberExample {
  NumberExample { prediction, outcome, group, spread }
}

// Returns an example for each outcome, all with the same prediction.
pub fn predicted_at(prediction: F64, outcomes: [F64], group: Str = "") -> List<NumberExample> {
  outcomes.map(outcome => example(prediction, outcome, group))
}

// Four prices with spreads. Their scores are 1, 0.5, 2 and 1.5.
pub fn houses() -> List<NumberExample> {
  [
    example(100.0, 110.0, spread: 10.0),
    example(200.0, 190.0, spread: 20.0),
    example(400.0, 480.0, spread: 40.0),
    example(80.0, 68.0, spread: 8.0),
  ]
}
