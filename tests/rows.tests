// Turns generated rows into examples, and a generated setup into a predictor.
import conformal {
  Coverage, Grouping, LabelExample, NumberExample, Range, RangePredictor, Shape, Share, StepChoice,
}

pub type Percent = Int where 1 <= it <= 100

pub fn coverage_of(percent: Percent) -> Coverage {
  Coverage(Share.units(Share(1).units / 100 * percent))
}

// The numbers are small, so that ties are common.
pub data Row { is_north: Bool, prediction: i8, outcome: i8, spread: u8 }

pub fn Row.group(self) -> Text {
  if @is_north { "north" } else { "south" }
}

// The row's two numbers serve as the weights of two labels.
pub fn Row.as_labels(self) -> LabelExample {
  LabelExample {
    weights: [F64(@prediction) / 10.0, F64(@outcome) / 10.0],
    label: Int(@prediction).floor_mod(2),
    group: @group(),
  }
}

pub data Setup { percent: Percent, grouping: Grouping, shape: Shape, has_spreads: Bool }

pub fn Setup.calibrate(self, examples: [NumberExample], step: StepChoice = none) -> RangePredictor {
  RangePredictor.calibrate(examples, coverage_of(@percent), @grouping, @shape, step)
}

// The numbers become tenths, which floats have to round.
pub fn Setup.in_tenths(self, row: Row) -> NumberExample {
  NumberExample {
    prediction: F64(row.prediction) / 10.0,
    outcome: F64(row.outcome) / 10.0,
    group: row.group(),
    spread: if @has_spreads { (F64(row.spread) + 1.0) / 10.0 } else { none },
  }
}

pub fn range_for(example: NumberExample, predictor: RangePredictor) -> Range {
  predictor.predict(example.prediction, example.group, example.spread)
}
