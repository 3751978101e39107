// The coverage that a caller asks for, and the rank that it takes.

part of conformal

// An exact decimal, such as a share of examples.
pub type Share = Decimal(18)

// The share of new outcomes that should fall in their range or set, such as 0.9. It's an exact
// decimal since floats get some ranks wrong: 100 × 0.55 is a little over 55 in an F64.
pub type Coverage = Share where 0 < it <= 1

// The number of units in a Share of 1.
const whole = 1_000_000_000_000_000_000

// Reads a coverage such as "0.95". Returns none unless it's above 0 and at most 1.
pub fn read_coverage(text: Str) -> Coverage? { Coverage.of(try Share.read(text)) }

// Returns which of `example_count` scores is the cutoff, counting from 1 for the smallest. That's
// ⌈(example_count + 1) × coverage⌉. It's more than `example_count` if there are too few examples.
pub fn rank(example_count: Size, coverage: Coverage) -> Int {
  claim (result - 1) * whole < (example_count + 1) * coverage.units <= result * whole
  claim 1 <= result <= example_count + 1

  Int((i128(example_count + 1) * coverage.units + whole - 1) / whole)
}

// Returns the fewest examples that aren't too few for this coverage, such as 19 for 0.95. Returns
// none for a coverage of 1, which no number of examples can promise.
pub fn examples_needed(coverage: Coverage) -> Int? {
  claim every count: Size {
    (rank(count, coverage) <= count) == (result is some(needed) and count >= needed)
  }

  if coverage == 1 { return none }
  coverage.units.ceil_div(whole - coverage.units)
}
