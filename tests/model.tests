// Compares the ends of ranges with a slow model, on generated examples.
import conformal { NumberExample, Range }
import ./rows { Row, Setup, range_for }

// A slow model in plain arithmetic. `error` is given the outcome minus the prediction.
fn Setup.plain_margin(
  self,
  past: [NumberExample],
  new: NumberExample,
  error: fn(F64) -> F64,
) -> F64 {
  scores = past
    .filter(e => @grouping == :pooled or e.group == new.group)
    .map(e => error(e.outcome - e.prediction) / (e.spread else 1.0))
    .sorted()
  out_of_200 = if @shape == :separate_ends { 100 + @percent } else { 2 * @percent }
  rank = ((scores.size + 1) * out_of_200).ceil_div(200)
  if rank > scores.size { F64.infinity() } else { scores[rank - 1] * (new.spread else 1.0) }
}

fn Setup.plain_range(self, past: [NumberExample], new: NumberExample) -> Range {
  is_symmetric = @shape == :symmetric
  below = @plain_margin(past, new, late => if is_symmetric { late.abs() } else { -late })
  above = @plain_margin(past, new, late => if is_symmetric { late.abs() } else { late })
  Range {
    low: if @shape == :upper_bound { -F64.infinity() } else { new.prediction - below },
    high: if @shape == :lower_bound { F64.infinity() } else { new.prediction + above },
  }
}

// Whole numbers, with spreads that are powers of two, are never rounded.
fn Setup.exactly(self, row: Row) -> NumberExample {
  NumberExample {
    prediction: F64(row.prediction),
    outcome: F64(row.outcome),
    group: row.group(),
    spread: if @has_spreads { 0.125.ldexp(Int(row.spread) % 8) } else { none },
  }
}

test "where the arithmetic is exact, so are the ends" (past: [Row], row: Row, setup: Setup) {
  examples = past.map(each => setup.exactly(each))
  new = setup.exactly(row)
  expect range_for(new, setup.calibrate(examples)) == setup.plain_range(examples, new)
}

test "rounding moves an end by only a few floats" (past: [Row], row: Row, setup: Setup) {
  examples = past.map(each => setup.in_tenths(each))
  new = setup.in_tenths(row)
  range = range_for(new, setup.calibrate(examples))
  plain = setup.plain_range(examples, new)
  expect range.low <= plain.low and plain.high <= range.high
  for (end, plain_end) in [(range.low, plain.low), (range.high, plain.high)] {
    few_floats = 8.0 * F64.epsilon() * (new.prediction.abs() + plain_end.abs())
    expect end == plain_end or (plain_end.is_finite() and (end - plain_end).abs() <= few_floats)
  }
}

test "where the arithmetic is exact, a step of a half gives the floor and the ceiling in halves" (
  past: [Row],
  row: Row,
  setup: Setup,
) {
  examples = past.map(each => setup.exactly(each))
  new = setup.exactly(row)
  plain = setup.plain_range(examples, new)
  expect range_for(new, setup.calibrate(examples, 0.5))
    == Range { low: (2.0 * plain.low).floor() / 2.0, high: (2.0 * plain.high).ceil() / 2.0 }
}
