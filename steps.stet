// A step asks for ranges in round numbers, such as whole minutes or cents.

part of conformal

// An exact decimal with up to six places.
pub type Millionths = Decimal(6)

// What a range's ends are rounded to multiples of, such as 1, 0.01 or 1000. It's an exact decimal
// since floats get some multiples wrong: 35 × 0.01 is 0.35000000000000003 in an F64.
pub type Step = Millionths where 0 < it <= 1_000_000_000

// A step, or none to leave the ends unrounded. It's optional twice so that a `Step?`, whose none
// may be a refusal from `read_step` or `Step.of`, doesn't compile in its place. That leaves a third
// value, `some(none)`, which `setting.map(read_step)` gives for a bad text. `calibrate` panics on
// it.
pub type StepChoice = Step??

// Reads a step such as "0.01". Returns none unless it's above 0 and at most 1,000,000,000, with up
// to six decimal places.
pub fn read_step(text: Str) -> Step? { Step.of(try Millionths.read(text)) }

// Returns the multiples that ends are rounded to, or none if there's no step.
fn multiples_for(choice: StepChoice) -> Multiples? {
  proved require choice is not some(none)
  claim if choice is some(some(step)) {
    identical(result, some(Multiples.new(step)))
  } else {
    result is none
  }

  if choice is some(some(step)) { Multiples.new(step) } else { none }
}

// Both ends move outward. The nearer multiple might drop outcomes that the coverage counts on.
internal inline fn Range.rounded_to(self, step_multiples: Multiples?) -> Range {
  allowed = step_multiples else return self
  Range { low: allowed.round_down(@low), high: allowed.round_up(@high) }
}
