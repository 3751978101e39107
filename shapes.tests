import ./helpers { example, predicted_at }

const infinity = F64.infinity()

// Nine trips that were each predicted at 30 minutes, and mostly ran late.
fn trips() -> List<NumberExample> {
  predicted_at(30.0, [28.0, 29.0, 30.0, 31.0, 32.0, 34.0, 37.0, 42.0, 50.0])
}

fn from_trips(coverage: Coverage, shape: Shape) -> RangePredictor {
  RangePredictor.calibrate(trips(), coverage, :pooled, shape)
}

fn ends_for_40(coverage: Coverage, shape: Shape) -> (F64, F64) {
  range = from_trips(coverage, shape).predict(40.0)
  (range.low, range.high)
}

test "each shape has its own ends, and symmetric is the default" {
  expect ends_for_40(0.8, :symmetric) == (28.0, 52.0)
  expect ends_for_40(0.8, :separate_ends) == (38.0, 60.0)
  expect ends_for_40(0.8, :upper_bound) == (-infinity, 52.0)
  expect ends_for_40(0.8, :lower_bound) == (39.0, infinity)
  expect RangePredictor.calibrate(trips(), 0.8).predict(40.0) == Range { low: 28.0, high: 52.0 }
}

test "a one-sided range prints as any other does" {
  expect "{from_trips(0.8, :upper_bound).predict(40.0)}" == "-Infinity to 52"
  expect "{from_trips(0.8, :lower_bound).predict(40.0)}" == "39 to Infinity"
}

test "the last decimal place of a coverage moves a shape's ends" {
  expect ends_for_40(0.800000000000000001, :separate_ends) == (-infinity, infinity)
  expect ends_for_40(0.800000000000000001, :upper_bound) == (-infinity, 60.0)
  expect from_trips(0.800000000000000001, :separate_ends).lower_cutoff()
    == Cutoff { score: infinity, rank: 10, example_count: 9 }
}

test "too few examples give an unbounded range in every shape" {
  predictor = from_trips(0.91, each(Shape.all))
  expect predictor.predict(40.0).is_unbounded() and predictor.cutoff().has_too_few_examples()
}

test "a biased model's range may leave out its own prediction" {
  expect ends_for_40(0.5, :lower_bound) == (42.0, infinity)
  expect ends_for_40(0.2, :separate_ends) == (41.0, 44.0)
  expect ends_for_40(0.1, :upper_bound) == (-infinity, 38.0)
}

// Returns the scores of the lower cutoff, the upper cutoff, and the one that names no end.
fn scores_at_80(shape: Shape) -> (F64?, F64?, F64) {
  predictor = from_trips(0.8, shape)
  (predictor.lower_cutoff()?.score, predictor.upper_cutoff()?.score, predictor.cutoff().score)
}

test "each end's cutoff can be read, and an open end has none" {
  expect scores_at_80(:symmetric) == (12.0, 12.0, 12.0)
  expect scores_at_80(:separate_ends) == (2.0, 20.0, 20.0)
  expect scores_at_80(:upper_bound) == (none, 12.0, 12.0)
  expect scores_at_80(:lower_bound) == (1.0, none, 1.0)
}

test "each group has its own cutoffs in every shape" {
  shape = each(Shape.all)
  others = List.filled(9, example(0.0, 99.0, "other"))
  predictor = RangePredictor.calibrate(others + trips(), 0.8, :per_group, shape)
  expect predictor.predict(40.0) == from_trips(0.8, shape).predict(40.0)
  expect predictor.lower_cutoff() == from_trips(0.8, shape).lower_cutoff()
  expect predictor.upper_cutoff() == from_trips(0.8, shape).upper_cutoff()
  expect predictor.upper_cutoff("other")?.score == if shape == :lower_bound { none } else { 99.0 }
  expect predictor.predict(40.0, "unseen").is_unbounded()
}

fn later_trips(coverage: Coverage, shape: Shape) -> Tally {
  later = predicted_at(40.0, [38.0, 39.0, 52.0, 53.0, 60.0])
  from_trips(coverage, shape).audit(later).overall
}

test "an audit of separate ends counts the misses on each side, and prints as any other does" {
  expect ends_for_40(0.6, :separate_ends) == (39.0, 52.0)
  tally = later_trips(0.6, :separate_ends)
  expect (tally.covered, tally.below, tally.above) == (2, 1, 2)
  expect "{tally}" == "2 of 5 covered (40.0%), mean size 13.00"
}

test "a one-sided range's size is negative if it leaves out its prediction" {
  upper = later_trips(0.8, :upper_bound)
  expect (upper.covered, upper.below, upper.above) == (3, 0, 2) and upper.mean_size() == 12.0

  lower = later_trips(0.5, :lower_bound)
  expect (lower.covered, lower.below, lower.above) == (3, 2, 0) and lower.mean_size() == -2.0

  expect later_trips(0.1, :upper_bound).mean_size() == -2.0
  expect later_trips(0.8, :lower_bound).mean_size() == 1.0
}

test "a looser bound has a larger size, on either side of its prediction" {
  expect ends_for_40(0.7, :lower_bound).0 == 40.0 and ends_for_40(0.9, :lower_bound).0 == 38.0
  expect "{later_trips(0.5, :lower_bound)}" == "3 of 5 covered (60.0%), mean size -2.00"
  expect "{later_trips(0.7, :lower_bound)}" == "3 of 5 covered (60.0%), mean size 0.00"
  expect "{later_trips(0.9, :lower_bound)}" == "5 of 5 covered (100.0%), mean size 2.00"
}

test "separate ends are sized by their width, even if they leave out the prediction" {
  expect later_trips(0.2, :separate_ends).mean_size() == 3.0
}

test "too few examples give an unbounded size in every shape" {
  expect "{later_trips(0.91, each(Shape.all))}" == "5 of 5 covered (100.0%), mean size unbounded"
}

test "a range whose ends both overflow the same way has an unbounded size, and not a NaN" {
  huge = each(1e308, -1e308)
  examples = List.filled(3, example(0.0, huge))
  predictor = RangePredictor.calibrate(examples, 0.5, :pooled, :separate_ends)
  tally = predictor.audit([example(huge, huge)]).overall
  expect "{tally}" == "0 of 1 covered (0.0%), mean size unbounded"
  expect (tally.below, tally.above) == if huge > 0.0 { (1, 0) } else { (0, 1) }
}
