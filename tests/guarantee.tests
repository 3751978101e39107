// Tests what the package promises, on generated examples and with only what a user can call.
import conformal { Grouping, LabelPredictor, NumberExample, Range, Shape, StepChoice, Tally }
import ./rows { Percent, Row, Setup, coverage_of, range_for }

// Tenths often land on a multiple of these, or on the float beside one.
const steps: List<StepChoice> = [none, 0.1, 2.5]

// Most users have no shape or spreads, so a test can try all of its rows that way too.
fn Setup.simplest(self) -> Setup { Setup { ..self, shape: :symmetric, has_spreads: false } }

const no_answers = Tally { example_count: 0, covered: 0, total_size: 0.0 }

fn count_range(edit tally: Tally, range: Range, example: NumberExample, shape: Shape) {
  tally.example_count += 1
  tally.covered += Int(range.has(example.outcome))
  tally.below += Int(example.outcome < range.low)
  tally.above += Int(example.outcome > range.high)
  tally.total_size += match shape {
    :symmetric | :separate_ends => range.high - range.low
    :upper_bound => range.high - example.prediction
    :lower_bound => example.prediction - range.low
  }
}

fn count_set(edit tally: Tally, labels: [Int], true_label: Int) {
  tally.example_count += 1
  tally.covered += Int(labels.has(true_label))
  tally.total_size += F64(labels.size)
}

// Leaves each row out in turn, and has `count` tally the answer that the others give for it.
// Returns a tally for each group, or just one if they're pooled.
//
// If each row is as likely as any other to be the new one, the chance of being covered is the share
// of the rows that are covered here. So the tests need no tolerance.
fn leave_each_out<E>(
  all: [Row],
  grouping: Grouping,
  count: fn(edit Tally, [Row], Row) fails E,
) -> List<Tally> fails E {
  var tallies = Map<Text, Tally>()
  for at, row in all {
    group = if grouping == :pooled { "" } else { row.group() }
    count(edit tallies.get_or_insert(group, no_answers), all[..at] + all[at + 1..], row)
  }

  tallies.values()
}

test "ranges cover their share of the rows that are left out, and separate ends split the misses" (
  all: [Row],
  drawn: Setup,
) {
  setup = each(drawn, drawn.simplest())
  step = each(steps)
  tallies = leave_each_out(all, setup.grouping, (edit tally, others, row) => {
    predictor = setup.calibrate(others.map(other => setup.in_tenths(other)), step)
    new = setup.in_tenths(row)
    count_range(edit tally, range_for(new, predictor), new, setup.shape)
  })

  for tally in tallies {
    expect tally.covered * 100 >= tally.example_count * setup.percent

    allowed = tally.example_count * (100 - setup.percent)
    expect (tally.below + tally.above) * 100 <= allowed
    if setup.shape == :separate_ends { expect 2 * max(tally.below, tally.above) * 100 <= allowed }
  }
}

test "sets cover their share of the rows that are left out in turn" (
  all: [Row],
  percent: Percent,
  grouping: Grouping,
) {
  tallies = leave_each_out(all, grouping, (edit tally, others, row) => {
    predictor = LabelPredictor.calibrate(others.map(Row.as_labels), coverage_of(percent), grouping)
    new = row.as_labels()
    count_set(edit tally, predictor.predict(new.weights, new.group), new.label)
  })

  for tally in tallies { expect tally.covered * 100 >= tally.example_count * percent }
}

test "an audit agrees with asking for each range" (past: [Row], later: [Row], drawn: Setup) {
  setup = each(drawn, drawn.simplest())
  predictor = setup.calibrate(past.map(row => setup.in_tenths(row)), each(steps))
  examples = later.map(row => setup.in_tenths(row))
  var expected = Map<Text, Tally>()
  for example in examples {
    edit tally = expected.get_or_insert(example.group, no_answers)
    count_range(edit tally, range_for(example, predictor), example, setup.shape)
  }

  expect predictor.audit(examples).groups.entry_list() == expected.entry_list()
}

test "an audit agrees with asking for each set" (
  past: [Row],
  later: [Row],
  percent: Percent,
  grouping: Grouping,
) {
  predictor = LabelPredictor.calibrate(past.map(Row.as_labels), coverage_of(percent), grouping)
  examples = later.map(Row.as_labels)
  var expected = Map<Text, Tally>()
  for example in examples {
    edit tally = expected.get_or_insert(example.group, no_answers)
    count_set(edit tally, predictor.predict(example.weights, example.group), example.label)
  }

  expect predictor.audit(examples).groups.entry_list() == expected.entry_list()
}

test "a range's ends never cross" (past: [Row], new: Row, setup: Setup) {
  predictor = setup.calibrate(past.map(row => setup.in_tenths(row)), each(steps))
  range = range_for(setup.in_tenths(new), predictor)
  expect range.low <= range.high
}

test "higher coverage never lowers a total size" (past: [Row], later: [Row], setup: Setup) {
  step = each(steps)
  held_out = past.map(row => setup.in_tenths(row))
  examples = later.map(row => setup.in_tenths(row))
  tight =
    Setup { ..setup, percent: setup.percent.ceil_div(2) }.calibrate(held_out, step).audit(examples)
  loose = setup.calibrate(held_out, step).audit(examples)
  expect tight.overall.total_size <= loose.overall.total_size
  for group, tally in tight.groups { expect tally.total_size <= loose.groups[group].total_size }
}
