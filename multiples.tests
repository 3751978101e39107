import random

const infinity = F64.infinity()

// The smallest and largest steps, some that no float is, and some at or beside a power of two.
const steps: List<Step> = [
  0.000001, 0.000003, 0.01, 0.015625, 0.1, 0.25, 0.999999, 1, 1.000001, 5, 237, 1000,
  536_870_911.999999, 536_870_912, 999_999_999.999999, 1_000_000_000,
]

fn written(count: Int, step: Step) -> F64 {
  "{i128(count) * step.units}e-6".to_float() else panic("it's a decimal")
}

fn is_sparse(number: F64, step: Step) -> Bool {
  number.abs().nextafter(infinity) - number.abs() > F64(step)
}

// A slow model that lists the multiples near a number. A multiple is the float that its decimal is
// read as, or any float where those are further apart than the step.
fn multiples_near(number: F64, step: Step) -> List<F64> {
  floats = [number.nextafter(-infinity), number, number.nextafter(infinity)]
  var near = floats.filter(float => is_sparse(float, step))
  if (number / F64(step)).to_int(-(1 << 54), 1 << 54) is some(middle) {
    for count in middle - 8..=middle + 8 { near.push(written(count, step)) }
  }

  near
}

fn expect_as_model(number: F64, step: Step) {
  near = multiples_near(number, step)
  multiples = Multiples.new(step)
  down = near.filter(multiple => multiple <= number).max() else panic("one is below")
  up = near.filter(multiple => multiple >= number).min() else panic("one is above")
  expect multiples.round_down(number).bits() == down.bits()
  expect multiples.round_up(number).bits() == up.bits()
}

// Tries a number, the floats beside it, and their negatives.
fn expect_as_model_around(number: F64, step: Step) {
  for float in [number.nextafter(-infinity), number, number.nextafter(infinity)] {
    expect_as_model(float, step)
    expect_as_model(-float, step)
  }
}

test "a multiple is the decimal as it's written, and stays where it is" {
  cents = Multiples.new(0.01)
  expect 35.0 * 0.01 > 0.35 and 0.29 / 0.01 < 29.0 and 0.07 / 0.01 > 7.0
  expect cents.round_up(0.348) == 0.35
  expect cents.round_down(0.29) == 0.29 and cents.round_up(0.07) == 0.07
  expect cents.round_down(0.1 + 0.2) == 0.3 and cents.round_up(0.1 + 0.2) == 0.31
}

test "a zero has no sign" {
  ones = Multiples.new(1)
  expect "{ones.round_down(each(-0.0, 0.0, 0.5))} {ones.round_up(each(-0.5, -0.0, 0.0))}" == "0 0"
}

test "an infinity and the largest float stay as they are" {
  multiples = Multiples.new(each(0.000001, 1_000_000_000))
  number = each(infinity, F64.max_value()) * each(1.0, -1.0)
  expect multiples.round_down(number) == number and multiples.round_up(number) == number
}

test "the power of two where floats get further apart than the step counts as a multiple" {
  // The floats are 128 apart below this one and 256 above, and no multiple of 237 is read as it.
  edge = 1.0.ldexp(60)
  count = (1 << 60) / 237
  expect written(count, 237) < edge < written(count + 1, 237)
  expect Multiples.new(237).round_down(edge) == edge and Multiples.new(237).round_up(edge) == edge
}

test "any finite number is rounded as the model says" (number: F64, step: Step) {
  if number.is_finite() { expect_as_model(number, step) }
}

test "so are a multiple and the floats beside it, for any step" (count: StepCount, step: Step) {
  expect_as_model_around(written(count, step), step)
}

test "so are powers of two, multiples and the numbers between them, at every scale" {
  var rng = random.new(1)
  for step in steps {
    expect_as_model_around(0.0, step)
    for exponent in -22..=85 {
      expect_as_model_around(1.0.ldexp(exponent), step)
      expect_as_model_around((1.0 + rng.float()).ldexp(exponent), step)
    }

    for bits in 0..=53 {
      expect_as_model_around(written(rng.below(1 << bits), step), step)
    }
  }
}
