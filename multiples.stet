// Rounds floats down or up to whole multiples of a step.

import ./millionths { million, to_float }

// An exact decimal with up to six places.
pub type Millionths = Decimal(6)

// What a range's ends are rounded to multiples of, such as 1, 0.01 or 1000. It's an exact decimal
// since floats get some multiples wrong: 35 × 0.01 is 0.35000000000000003 in an F64.
pub type Step = Millionths where 0 < it <= 1_000_000_000

// By this many steps from zero, floats are further apart than the step.
const max_steps = 1 << 53

type StepCount = Int where -max_steps <= it <= max_steps

// Floats that are `sparse_from` or more in size are further apart than the step, so each of them
// counts as a multiple.
pub type Multiples { step: Step, sparse_from: F64 }

pub fn Multiples.new(step: Step) -> Multiples {
  // Floats from 2^(52 + n) on are 2^n apart. So this is the first power of two above 2^52 steps.
  var power: i128 = million
  while power <= i128(step.units) * (1 << 52) { power *= 2 }
  Multiples { step, sparse_from: to_float(power) }
}

// Returns the float that you'd get by writing count × step as a decimal.
fn Multiples.nth(self, count: StepCount) -> F64 { to_float(i128(count) * @step.units) }

// Returns the largest multiple that's at most `number`. An infinity stays as it is.
pub fn Multiples.round_down(self, number: F64) -> F64 {
  if not (number.abs() < @sparse_from) { return number }

  // The division rounds, and so does each multiple, so this guess may be a step or two off.
  var count = (number / F64(@step)).floor().to_int_clamped(-max_steps, max_steps - 1)
  while @nth(count) > number { count -= 1 }
  while @nth(count + 1) <= number { count += 1 }
  max(@nth(count), -@sparse_from)
}

// Returns the smallest multiple that's at least `number`. It subtracts from zero, since negating
// would give -0.0.
pub fn Multiples.round_up(self, number: F64) -> F64 { 0.0 - @round_down(-number) }
