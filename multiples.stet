// Rounds floats down or up to whole multiples of a step.

import ./conformal { Step }
import ./nearest_float { floats_keep_order, million, to_float }

part proofs/multiples

// By this many steps from zero, floats are further apart than the step.
const max_steps = 1 << 53

type StepCount = Int where -max_steps <= it <= max_steps

// Floats that are `sparse_from` or more from zero are further apart than the step, so each of them
// counts as a multiple.
pub type Multiples { step: Step, sparse_from: F64 }
  claim 0.0 < to_float(i128(max_steps / 2) * @step.units) <= @sparse_from
  claim @sparse_from <= to_float(i128(max_steps) * @step.units)

pub fn Multiples.new(step: Step) -> Multiples {
  claim result.step == step
  claim terminates

  // Floats from 2^(52 + n) on are 2^n apart. So this is the first power of two above 2^52 steps.
  var power: i128 = million
  while power <= i128(step.units) * (1 << 52) {
    // Doubling at most 2^52 steps never passes 2^53 of them.
    invariant million <= power <= i128(step.units) * max_steps
    decreases i128(step.units) * max_steps - power

    power *= 2
  }

  proof floats_keep_order(million, i128(step.units) * (1 << 52))
  proof floats_keep_order(i128(step.units) * (1 << 52), power)  // It's at least 2^52 steps.
  proof floats_keep_order(power, i128(step.units) * max_steps)  // It's at most 2^53 steps.
  Multiples { step, sparse_from: to_float(power) }
}

// Returns the float that you'd get by writing count × step as a decimal.
fn Multiples.nth(self, count: StepCount) -> F64 { to_float(i128(count) * @step.units) }

// Says whether a number is a multiple, in the words of the claims. An infinity counts as one.
pub spec fn Multiples.has(self, number: F64) -> Bool {
  number.abs() >= @sparse_from or any count: StepCount { @nth(count) == number }
}

// Returns the largest multiple that's at most `number`. An infinity stays as it is.
pub fn Multiples.round_down(self, number: F64) -> F64 {
  claim if not number.is_nan() { @has(result) and result <= number }
  claim result.is_finite() == number.is_finite()
  claim every other: F64 {
    if @has(other) and other <= number { other <= result }
  }

  claim not identical(result, -0.0)
  claim terminates

  if not (number.abs() < @sparse_from) { return number }

  // The division rounds, and so does each multiple, so this guess may be a step or two off.
  var count = (number / F64(@step)).floor().to_int_clamped(-max_steps, max_steps - 1)

  // The number is between the outermost multiples, so both loops stop.
  prove @nth(-max_steps) < number < @nth(max_steps)
  while @nth(count) > number {
    decreases count + max_steps

    count -= 1
  }

  while @nth(count + 1) <= number {
    decreases max_steps - count

    count += 1
  }

  prove every other: StepCount { @nth(other) <= @nth(count) or number < @nth(other) } by {
    if other > count { multiples_keep_order(self, count + 1, other) }
  }

  // `-sparse_from` counts as a multiple, though it needn't be a whole number of steps. So for a
  // number just above it, it may be closer than the step below.
  max(@nth(count), -@sparse_from)
}

// Returns the smallest multiple that's at least `number`. It subtracts from zero, since negating
// would give -0.0.
pub fn Multiples.round_up(self, number: F64) -> F64 {
  claim if not number.is_nan() { @has(result) and number <= result }
  claim result.is_finite() == number.is_finite()
  claim every other: F64 {
    if @has(other) and number <= other { result <= other }
  }

  claim not identical(result, -0.0)

  below = @round_down(-number)
  prove every other: F64 {
    if @has(other) { @has(-other) }
  }

  proof negatives_are_multiples(self, below)
  0.0 - below
}
