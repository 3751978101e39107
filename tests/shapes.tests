// Tests every shape, with and without spreads and steps, with only what a user can call.
import conformal {
  Coverage, Grouping, NumberExample, Range, RangePredictor, Shape, Share, StepChoice, Tally,
}

type Percent = Int where 1 <= it <= 100

// The numbers are small, so that ties are common.
data Row { is_north: Bool, prediction: i8, outcome: i8, spread: u8 }

data Setup { percent: Percent, grouping: Grouping, shape: Shape, has_spreads: Bool }

fn Row.group(self) -> Text {
  if @is_north { "north" } else { "south" }
}

// Tenths often land on a multiple of these, or on the float beside one.
const steps: List<StepChoice> = [none, 0.1, 2.5]

fn Setup.calibrate(self, examples: [NumberExample], step: StepChoice = none) -> RangePredictor {
  coverage = Coverage(Share.units(Share(1).units / 100 * @percent))
  RangePredictor.calibrate(examples, coverage, @grouping, @shape, step)
}

// The numbers become tenths, which floats have to round.
fn Setup.in_tenths(self, row: Row) -> NumberExample {
  NumberExample {
    prediction: F64(row.prediction) / 10.0,
    outcome: F64(row.outcome) / 10.0,
    group: row.group(),
    spread: if @has_spreads { (F64(row.spread) + 1.0) / 10.0 } else { none },
  }
}

fn range_for(example: NumberExample, predictor: RangePredictor) -> Range {
  predictor.predict(example.prediction, example.group, example.spread)
}

test "the rows that are left out in turn miss no more than was allowed, on either side" (
  rows: [Row],
  setup: Setup,
) {
  step = each(steps)
  examples = rows.map(row => setup.in_tenths(row))
  for group in ["north", "south"] {
    var count = 0, below = 0, above = 0
    for at, new in examples {
      if setup.grouping == :per_group and new.group != group { continue }
      range = range_for(new, setup.calibrate(examples[..at] + examples[at + 1..], step))
      count += 1
      below += Int(new.outcome < range.low)
      above += Int(new.outcome > range.high)
    }

    allowed = count * (100 - setup.percent)
    expect (below + above) * 100 <= allowed
    if setup.shape == :separate_ends { expect 2 * max(below, above) * 100 <= allowed }
  }
}

test "a range's ends never cross" (past: [Row], new: Row, setup: Setup) {
  predictor = setup.calibrate(past.map(row => setup.in_tenths(row)), each(steps))
  range = range_for(setup.in_tenths(new), predictor)
  expect range.low <= range.high
}

test "an audit agrees with asking for each range" (past: [Row], later: [Row], setup: Setup) {
  predictor = setup.calibrate(past.map(row => setup.in_tenths(row)), each(steps))
  examples = later.map(row => setup.in_tenths(row))
  var expected = Map<Text, Tally>()
  for example in examples {
    range = range_for(example, predictor)
    edit tally =
      expected.get_or_insert(example.group, Tally { example_count: 0, covered: 0, total_size: 0.0 })
    tally.example_count += 1
    tally.covered += Int(range.has(example.outcome))
    tally.below += Int(example.outcome < range.low)
    tally.above += Int(example.outcome > range.high)
    tally.total_size += match setup.shape {
      :symmetric | :separate_ends => range.high - range.low
      :upper_bound => range.high - example.prediction
      :lower_bound => example.prediction - range.low
    }
  }

  expect predictor.audit(examples).groups.entry_list() == expected.entry_list()
}

test "higher coverage never lowers a total size" (past: [Row], later: [Row], setup: Setup) {
  step = each(steps)
  held_out = past.map(row => setup.in_tenths(row))
  examples = later.map(row => setup.in_tenths(row))
  tight =
    Setup { ..setup, percent: setup.percent.ceil_div(2) }.calibrate(held_out, step).audit(examples)
  loose = setup.calibrate(held_out, step).audit(examples)
  expect tight.overall.total_size <= loose.overall.total_size
  for group, tally in tight.groups { expect tally.total_size <= loose.groups[group].total_size }
}

// A slow model in plain arithmetic. `error` is given the outcome minus the prediction.
fn Setup.plain_margin(
  self,
  past: [NumberExample],
  new: NumberExample,
  error: fn(F64) -> F64,
) -> F64 {
  scores = past
    .filter(e => @grouping == :pooled or e.group == new.group)
    .map(e => error(e.outcome - e.prediction) / (e.spread else 1.0))
    .sorted()
  out_of_200 = if @shape == :separate_ends { 100 + @percent } else { 2 * @percent }
  rank = ((scores.size + 1) * out_of_200).ceil_div(200)
  if rank > scores.size { F64.infinity() } else { scores[rank - 1] * (new.spread else 1.0) }
}

fn Setup.plain_range(self, past: [NumberExample], new: NumberExample) -> Range {
  is_symmetric = @shape == :symmetric
  below = @plain_margin(past, new, late => if is_symmetric { late.abs() } else { -late })
  above = @plain_margin(past, new, late => if is_symmetric { late.abs() } else { late })
  Range {
    low: if @shape == :upper_bound { -F64.infinity() } else { new.prediction - below },
    high: if @shape == :lower_bound { F64.infinity() } else { new.prediction + above },
  }
}

// Whole numbers, with spreads that are powers of two, are never rounded.
fn Setup.exactly(self, row: Row) -> NumberExample {
  NumberExample {
    prediction: F64(row.prediction),
    outcome: F64(row.outcome),
    group: row.group(),
    spread: if @has_spreads { 0.125.ldexp(Int(row.spread) % 8) } else { none },
  }
}

test "where the arithmetic is exact, so are the ends" (past: [Row], row: Row, setup: Setup) {
  examples = past.map(each => setup.exactly(each))
  new = setup.exactly(row)
  expect range_for(new, setup.calibrate(examples)) == setup.plain_range(examples, new)
}

test "rounding moves an end by only a few floats" (past: [Row], row: Row, setup: Setup) {
  examples = past.map(each => setup.in_tenths(each))
  new = setup.in_tenths(row)
  range = range_for(new, setup.calibrate(examples))
  plain = setup.plain_range(examples, new)
  expect range.low <= plain.low and plain.high <= range.high
  for (end, plain_end) in [(range.low, plain.low), (range.high, plain.high)] {
    few_floats = 8.0 * F64.epsilon() * (new.prediction.abs() + plain_end.abs())
    expect end == plain_end or (plain_end.is_finite() and (end - plain_end).abs() <= few_floats)
  }
}

test "where the arithmetic is exact, a step of a half gives the floor and the ceiling in halves" (
  past: [Row],
  row: Row,
  setup: Setup,
) {
  examples = past.map(each => setup.exactly(each))
  new = setup.exactly(row)
  plain = setup.plain_range(examples, new)
  expect range_for(new, setup.calibrate(examples, 0.5))
    == Range { low: (2.0 * plain.low).floor() / 2.0, high: (2.0 * plain.high).ceil() / 2.0 }
}
