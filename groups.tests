import ./helpers { example, predicted_at }

// Nine easy examples are off by 1, and three hard ones by 10, 20 and 30.
fn easy_and_hard() -> List<NumberExample> {
  List.filled(9, example(0.0, 1.0, "easy")) + predicted_at(0.0, [10.0, 20.0, 30.0], "hard")
}

test "pooled groups share one range" {
  predictor = RangePredictor.calibrate(easy_and_hard(), 0.75)
  expect predictor.predict(0.0, each("easy", "hard", "new", "")).high == 10.0
}

test "each group can have a range of its own" {
  predictor = RangePredictor.calibrate(easy_and_hard(), 0.75, :per_group)
  expect predictor.predict(0.0, "easy").high == 1.0
  expect predictor.predict(0.0, "hard").high == 30.0
  expect predictor.cutoff("hard") == Cutoff { score: 30.0, rank: 3, example_count: 3 }
}

test "a small or unseen group is unbounded, however many examples the others have" {
  predictor = RangePredictor.calibrate(easy_and_hard(), 0.9, :per_group)
  expect predictor.predict(0.0, "easy").high == 1.0
  expect predictor.predict(0.0, each("hard", "new", "Easy", "")).is_unbounded()
}

test "each group can have label sets of its own" {
  examples = [
    LabelExample { weights: [0.9, 0.1], label: 0, group: "day" },
    LabelExample { weights: [0.7, 0.3], label: 1, group: "night" },
  ]
  predictor = LabelPredictor.calibrate(examples, 0.5, :per_group)
  expect predictor.predict([0.6, 0.35, 0.05], "day") == []
  expect predictor.predict([0.6, 0.35, 0.05], "night") == [0, 1]
  expect predictor.predict([0.6, 0.35, 0.05], "dusk") == [0, 1, 2]
}

test "an example or a prediction that names no group is in the group with the empty name" {
  // `example` would pass a group, and so hide the default.
  numbers = [NumberExample { prediction: 0.0, outcome: 2.0 }] + easy_and_hard()
  ranges = RangePredictor.calibrate(numbers, 0.5, :per_group)
  expect ranges.predict(0.0) == Range { low: -2.0, high: 2.0 }
  expect ranges.predict(0.0, "") == Range { low: -2.0, high: 2.0 }
  expect ranges.cutoff() == Cutoff { score: 2.0, rank: 1, example_count: 1 }

  labels = [
    LabelExample { weights: [0.6, 0.4], label: 0 },
    LabelExample { weights: [0.7, 0.3], label: 1, group: "night" },
  ]
  sets = LabelPredictor.calibrate(labels, 0.5, :per_group)
  expect sets.predict([0.6, 0.4]) == [0]
  expect sets.predict([0.6, 0.4], "") == [0]
  expect sets.cutoff() == Cutoff { score: -0.6, rank: 1, example_count: 1 }
}

test "label sets are pooled unless groups are asked for" {
  examples = [LabelExample { weights: [0.6, 0.4], label: 0, group: "day" }]
  expect LabelPredictor.calibrate(examples, 0.5).predict([0.6, 0.4], "night") == [0]
}

test "a group's range is what its examples would give alone" (rows: [(Bool, i8)], cut: u8) {
  coverage = Coverage(Share.units(whole / 256 * (Int(cut) + 1)))
  examples = rows.map(((is_a, error)) => NumberExample {
    prediction: 0.0,
    outcome: F64(error),
    group: if is_a { "a" } else { "b" },
  })

  together = RangePredictor.calibrate(examples, coverage, :per_group)
  alone = RangePredictor.calibrate(examples.filter(e => e.group == "a"), coverage)
  expect together.predict(5.0, "a") == alone.predict(5.0)
}
