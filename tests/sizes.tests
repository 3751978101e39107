// Tests the sizes in an audit of ranges, with only what a user can call.
import conformal { NumberExample, RangePredictor, Shape }
import ../helpers { example }

test "sizes of both signs cancel out, and are taken after the step" {
  predictor = RangePredictor.calibrate([example(30.0, 29.75)], 0.5, shape: :upper_bound, step: 1)
  expect predictor.predict(45.25).high == 45.0 and predictor.predict(45.75).high == 46.0

  audit = predictor.audit([example(45.25, 45.0, "a"), example(45.75, 47.0, "b")])
  expect audit.groups["a"].mean_size() == -0.25 and audit.groups["b"].mean_size() == 0.25
  expect "{audit.overall}" == "1 of 2 covered (50.0%), mean size 0.00"
}

test "a negative total stops at the lowest float, and an unbounded range still outweighs it" {
  huge = example(1e308, 0.0, "a")
  predictor = RangePredictor.calibrate([huge], 0.5, :per_group, :upper_bound)
  var later: List<NumberExample> = [huge, huge]
  expect predictor.audit(later).overall.total_size == F64.min_value()

  later.insert(each(0..=2), example(0.0, 0.0, "b"))
  expect "{predictor.audit(later).overall}" == "3 of 3 covered (100.0%), mean size unbounded"
}

test "a negative size stops at the lowest float before it's added to the others" {
  (shape, huge) = each((Shape.upper_bound, 1e308), (Shape.lower_bound, -1e308))
  held_out = [example(0.0, huge, "loose"), example(huge, 0.0, "tight")]
  audit = RangePredictor.calibrate(held_out, 0.5, :per_group, shape)
    .audit([example(0.0, 0.0, "loose"), example(-huge, 0.0, "tight")])
  expect audit.groups["tight"].total_size == F64.min_value()
  expect audit.overall.total_size == 1e308 + F64.min_value()
}

test "a total that has stopped rises from there, and an infinite one stays so" {
  (loose, tight) = (example(0.0, 1e308, "loose"), example(1e308, 0.0, "tight"))
  predictor = RangePredictor.calibrate([loose, tight], 0.5, :per_group, :upper_bound)
  expect predictor.audit([tight, tight, loose]).overall.total_size == F64.min_value() + 1e308
  expect predictor.audit([loose, loose, tight]).overall.total_size == F64.infinity()
}

test "ten cents print alike, on whichever side of 0.1 their float is" {
  cents = RangePredictor.calibrate([example(0.0, 0.048)], 0.5, step: 0.01)
  price = each(19.99, 0.3)
  expect "{cents.audit([example(price, price)]).overall}"
    == "1 of 1 covered (100.0%), mean size 0.10"
}

test "a size keeps its sign, and its two digits or places where rounding carries" {
  (size, printed) = each(
    (0.0996, "0.10"),
    (0.0994, "0.099"),
    (0.096, "0.096"),
    (0.00996, "0.010"),
    (0.000999, "0.0010"),
    (-0.05, "-0.050"),
    (-0.0996, "-0.10"),
    (0.996, "1.00"),
    (99.996, "100.00"),
    (-0.996, "-1.00"),
  )
  predictor = RangePredictor.calibrate([example(0.0, size)], 0.5, shape: :upper_bound)
  text = "{predictor.audit([example(0.0, 0.0)]).overall}"
  expect text.words().last() == printed
}
