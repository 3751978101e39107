// The coverage that a caller asks for, and the rank that it takes.

part of conformal

// An exact decimal, such as a share of examples.
pub type Share = Decimal(18)

// The share of new outcomes that should fall in their range or set, such as 0.9. It's an exact
// decimal since floats get some ranks wrong: 100 × 0.55 is a little over 55 in an F64.
pub type Coverage = Share where 0 < it <= 1

// The number of units in a Share of 1.
const whole = 1_000_000_000_000_000_000

// Reads a coverage such as "0.95". Returns none unless it's above 0 and at most 1.
pub fn read_coverage(text: Str) -> Coverage? { Coverage.of(try Share.read(text)) }

// The share of outcomes that one cutoff has to cover, out of 2 × whole. Half units keep
// (1 + coverage) / 2 exact, where a Share would need a 19th decimal place.
fn half_units(coverage: Coverage, shape: Shape) -> Int {
  if shape == :separate_ends { whole + coverage.units } else { 2 * coverage.units }
}

// Says whether `position` is the rank for `count` examples, by multiplying and not by dividing.
spec fn is_rank(position: Int, count: Int, coverage: Coverage, shape: Shape) -> Bool {
  if shape == :separate_ends {
    (position - 1) * 2 * whole < (count + 1) * (whole + coverage.units) <= position * 2 * whole
  } else {
    (position - 1) * whole < (count + 1) * coverage.units <= position * whole
  }
}

// Returns which of `example_count` scores is the cutoff, counting from 1 for the smallest. That's
// ⌈(example_count + 1) × coverage⌉, with (1 + coverage) / 2 in place of the coverage for separate
// ends. It's more than `example_count` if there are too few examples.
pub fn rank(example_count: Size, coverage: Coverage, shape: Shape = :symmetric) -> Int {
  claim is_rank(result, example_count, coverage, shape)
  claim 1 <= result <= example_count + 1

  Int((i128(example_count + 1) * half_units(coverage, shape) + 2 * whole - 1) / (2 * whole))
}

// Returns the fewest examples that aren't too few for this coverage, such as 19 for 0.95, or 39
// with separate ends. Returns none for a coverage of 1, which no number of examples can promise.
pub fn examples_needed(coverage: Coverage, shape: Shape = :symmetric) -> Int? {
  claim every count: Size {
    (rank(count, coverage, shape) <= count) == (result is some(needed) and count >= needed)
  }

  if coverage == 1 { return none }
  target = half_units(coverage, shape)
  target.ceil_div(2 * whole - target)
}
