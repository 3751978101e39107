// Why input is refused. Skipping a bad example would bias the cutoff, so the whole call fails.

part of conformal

pub type Fault =
  | not_a_number
  | infinite
  | no_such_label
  | bad_spread
  | missing_spread
  | unexpected_spread

// `index` is the position of the first bad example, counting from 0.
pub data BadExample { index: Size, fault: Fault }

// `faults` says what's wrong with each example, if anything.
spec fn is_first_bad(bad: BadExample, faults: [Fault?]) -> Bool {
  bad.index < faults.size
    and faults[bad.index] == bad.fault
    and every earlier in 0..bad.index { faults[earlier] is none }
}

Fault is Shown {
  fn text(self) -> Text {
    match self {
      :not_a_number => "a number is NaN"
      :infinite => "a prediction or an outcome is infinite"
      :no_such_label => "the true label has no weight"
      :bad_spread => "a spread is zero, negative or infinite"
      :missing_spread => "there's no spread, but earlier examples had one"
      :unexpected_spread => "there's a spread, but earlier examples had none"
    }
  }
}

BadExample is Shown {
  fn text(self) -> Text { "in the example at index {@index}, {@fault}" }
}
