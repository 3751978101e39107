// A range of outcomes, which is the answer for the prediction of a number.

part of conformal

// Both ends are included. An unbounded range runs from minus infinity to infinity.
pub data Range { low: F64, high: F64 }

pub fn Range.has(self, outcome: F64) -> Bool { @low <= outcome <= @high }

// Negative cutoffs can make both ends overflow the same way. Subtracting those would give a NaN.
pub fn Range.width(self) -> F64 {
  claim if @low < @high or @low.is_finite() { identical(result, @high - @low) }
  claim if @low <= @high { result >= 0.0 }

  if @low == @high and not @low.is_finite() { F64.infinity() } else { @high - @low }
}

// Returns true if the range rules out no outcome. One with just one infinite end still does.
pub fn Range.is_unbounded(self) -> Bool {
  claim result == (@has(-F64.infinity()) and @has(F64.infinity()))

  @low == -F64.infinity() and @high == F64.infinity()
}

Range is Shown {
  fn text(self) -> Text {
    if @is_unbounded() { "unbounded" } else { "{@low} to {@high}" }
  }
}
