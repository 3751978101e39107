// Tests the promise of coverage from outside, with only what a user can call.
import conformal {
  Coverage, Grouping, LabelExample, LabelPredictor, NumberExample, RangePredictor, Share, Tally,
}

type Percent = Int where 1 <= it <= 100

// The numbers are small, so that ties are common. They become tenths, which floats have to round.
data Row { is_north: Bool, first: i8, second: i8 }

fn Row.group(self) -> Text {
  if @is_north { "north" } else { "south" }
}

fn Row.as_numbers(self) -> NumberExample {
  NumberExample { prediction: F64(@first) / 10.0, outcome: F64(@second) / 10.0, group: @group() }
}

fn Row.as_labels(self) -> LabelExample {
  LabelExample {
    weights: [F64(@first) / 10.0, F64(@second) / 10.0],
    label: Int(@first).floor_mod(2),
    group: @group(),
  }
}

fn coverage_of(percent: Percent) -> Coverage {
  Coverage(Share.units(Share(1).units / 100 * percent))
}

// If each row is as likely as any other to be the new one, the chance of being covered is the share
// of the rows that are covered when all the others are used to calibrate. So this needs no
// tolerance.
fn expect_coverage<E>(
  rows: [Row],
  percent: Percent,
  grouping: Grouping,
  is_covered: fn([Row], Row) -> Bool fails E,
) fails E {
  var covered = List<Row>()
  for at, row in rows {
    if is_covered(rows[..at] + rows[at + 1..], row) { covered.push(row) }
  }

  expect covered.size * 100 >= rows.size * percent
  if grouping == :pooled { return }
  for group in ["north", "south"] {
    expect covered.count(row => row.group() == group) * 100
      >= rows.count(row => row.group() == group) * percent
  }
}

test "ranges cover their share of the rows that are left out in turn" (
  rows: [Row],
  percent: Percent,
  grouping: Grouping,
) {
  expect_coverage(rows, percent, grouping, (others, row) => {
    predictor = RangePredictor.calibrate(others.map(Row.as_numbers), coverage_of(percent), grouping)
    new = row.as_numbers()
    predictor.predict(new.prediction, new.group).has(new.outcome)
  })
}

test "sets cover their share of the rows that are left out in turn" (
  rows: [Row],
  percent: Percent,
  grouping: Grouping,
) {
  expect_coverage(rows, percent, grouping, (others, row) => {
    predictor = LabelPredictor.calibrate(others.map(Row.as_labels), coverage_of(percent), grouping)
    new = row.as_labels()
    predictor.predict(new.weights, new.group).has(new.label)
  })
}

test "an audit agrees with asking for each range" (
  past: [Row],
  later: [Row],
  percent: Percent,
  grouping: Grouping,
) {
  predictor = RangePredictor.calibrate(past.map(Row.as_numbers), coverage_of(percent), grouping)
  examples = later.map(Row.as_numbers)
  var expected = Map<Text, Tally>()
  for example in examples {
    range = predictor.predict(example.prediction, example.group)
    add_answer(edit expected, example.group, range.has(example.outcome), range.high - range.low)
    expected[example.group].below += Int(example.outcome < range.low)
    expected[example.group].above += Int(example.outcome > range.high)
  }

  expect predictor.audit(examples).groups.entry_list() == expected.entry_list()
}

test "an audit agrees with asking for each set" (
  past: [Row],
  later: [Row],
  percent: Percent,
  grouping: Grouping,
) {
  predictor = LabelPredictor.calibrate(past.map(Row.as_labels), coverage_of(percent), grouping)
  examples = later.map(Row.as_labels)
  var expected = Map<Text, Tally>()
  for example in examples {
    labels = predictor.predict(example.weights, example.group)
    add_answer(edit expected, example.group, labels.has(example.label), F64(labels.size))
  }

  expect predictor.audit(examples).groups.entry_list() == expected.entry_list()
}

fn add_answer(edit tallies: Map<Text, Tally>, group: Str, is_covered: Bool, size: F64) {
  edit tally = tallies.get_or_insert(group, Tally { example_count: 0, covered: 0, total_size: 0.0 })
  tally.example_count += 1
  tally.covered += Int(is_covered)
  tally.total_size += size
}
