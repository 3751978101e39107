import ./helpers { example }

fn counts(tally: Tally) -> (Int, Int) { (tally.covered, tally.example_count) }

test "an audit shows the group that a pooled predictor fails" {
  predictor = RangePredictor.calibrate([example(0.0, 2.0, "easy")], 0.5)
  audit = predictor.audit([
    example(0.0, 5.0, "hard"),
    example(0.0, -2.0, "easy"),
    example(0.0, 1.0, "easy"),
    example(0.0, -2.5, "hard"),
  ])
  expect audit.overall.rate() == 0.5 and audit.overall.mean_size() == 4.0
  expect audit.groups.keys() == ["hard", "easy"]
  expect audit.groups.values().map(counts) == [(0, 2), (2, 2)]
}

test "an audit counts the outcomes below and above their ranges, overall and in each group" {
  audit = RangePredictor.calibrate([example(0.0, 2.0)], 0.5).audit([
    example(0.0, -3.0, "a"),
    example(0.0, -2.0, "a"),
    example(0.0, 2.5, "a"),
    example(0.0, 2.0, "b"),
    example(0.0, 9.0, "b"),
  ])
  expect audit.overall
    == Tally { example_count: 5, covered: 2, total_size: 20.0, below: 1, above: 2 }
  expect audit.groups.values().map(tally => (tally.below, tally.above)) == [(1, 1), (0, 1)]
}

test "an unbounded range covers its outcome, and shows in the mean size" {
  predictor = RangePredictor.calibrate([example(0.0, 2.0, "seen")], 0.5, :per_group)
  audit = predictor.audit([example(0.0, 9.0, "seen"), example(0.0, 9.0, "new")])
  expect audit.groups.values().map(counts) == [(0, 1), (1, 1)]
  expect audit.groups["seen"].mean_size() == 4.0
  expect audit.groups["new"].mean_size() == F64.infinity()
  expect audit.overall.mean_size() == F64.infinity()
}

test "a total size that's too large for a float is infinite" {
  predictor = RangePredictor.calibrate([example(0.0, 6e307)], 0.5)
  expect predictor.audit([example(0.0, 1.0)]).overall.mean_size() == 1.2e308
  expect predictor.audit(List.filled(2, example(0.0, 1.0))).overall.mean_size() == F64.infinity()
}

test "a negative total stops at the lowest float, and an unbounded range still outweighs it" {
  huge = example(1e308, 0.0, "a")
  predictor = RangePredictor.calibrate([huge], 0.5, :per_group, :upper_bound)
  var later: List<NumberExample> = [huge, huge]
  expect predictor.audit(later).overall.total_size == F64.min_value()

  later.insert(each(0..=2), example(0.0, 0.0, "b"))
  expect "{predictor.audit(later).overall}" == "3 of 3 covered (100.0%), mean size unbounded"
}

test "a negative size stops at the lowest float before it's added to the others" {
  (shape, huge) = each((Shape.upper_bound, 1e308), (Shape.lower_bound, -1e308))
  held_out = [example(0.0, huge, "loose"), example(huge, 0.0, "tight")]
  audit = RangePredictor.calibrate(held_out, 0.5, :per_group, shape)
    .audit([example(0.0, 0.0, "loose"), example(-huge, 0.0, "tight")])
  expect audit.groups["tight"].total_size == F64.min_value()
  expect audit.overall.total_size == 1e308 + F64.min_value()
}

test "a total that has stopped rises from there, and an infinite one stays so" {
  (loose, tight) = (example(0.0, 1e308, "loose"), example(1e308, 0.0, "tight"))
  predictor = RangePredictor.calibrate([loose, tight], 0.5, :per_group, :upper_bound)
  expect predictor.audit([tight, tight, loose]).overall.total_size == F64.min_value() + 1e308
  expect predictor.audit([loose, loose, tight]).overall.total_size == F64.infinity()
}

test "an audit of label sets counts an empty set as a miss" {
  predictor = LabelPredictor.calibrate([LabelExample { weights: [0.6, 0.4], label: 1 }], 0.5)
  audit = predictor.audit([
    LabelExample { weights: [0.5, 0.4, 0.1], label: 1, group: "a" },
    LabelExample { weights: [0.8, 0.1, 0.1], label: 2, group: "a" },
    LabelExample { weights: [0.35, 0.35, 0.3], label: 0, group: "b" },
  ])
  expect audit.groups.values().map(counts) == [(1, 2), (0, 1)]
  expect counts(audit.overall) == (1, 3) and audit.overall.mean_size() == 1.0
}

test "an unseen group gets every label in an audit, and a label is never below or above its set" {
  held_out = [LabelExample { weights: [0.7, 0.3], label: 0, group: "day" }]
  audit = LabelPredictor.calibrate(held_out, 0.5, :per_group).audit([
    LabelExample { weights: [0.2, 0.3, 0.5], label: 0, group: "night" },
    LabelExample { weights: [0.6, 0.4], label: 0, group: "day" },
  ])
  expect "{audit.groups["night"]}" == "1 of 1 covered (100.0%), mean size 3.00"
  expect "{audit.overall}" == "1 of 2 covered (50.0%), mean size 1.50"
  expect audit.overall.below == 0 and audit.overall.above == 0
}

test "an audit of nothing has no rate" {
  audit = RangePredictor.calibrate([], 0.9).audit([])
  expect audit.overall.rate() is none and audit.overall.mean_size() is none
  expect audit.groups.is_empty()
}

test "an audit refuses a bad example, and doesn't count it as a miss" {
  expect RangePredictor.calibrate([], 0.9)
    .audit([example(0.0, 1.0), example(0.0, F64.nan())]) fails BadExample {
      index: 1,
      fault: :not_a_number,
    }

  expect LabelPredictor.calibrate([], 0.9)
    .audit([LabelExample { weights: [], label: 0 }]) fails BadExample {
      index: 0,
      fault: :no_such_label,
    }
}

test "a rate is the share that was covered, and not the share that was missed" {
  tally = Tally { example_count: 4_000_000, covered: 3_000_000, total_size: 10_000_000.0 }
  expect tally.rate() == 0.75 and tally.mean_size() == 2.5
}
