// A step asks for ranges in round numbers, such as whole minutes or cents.

part of conformal

// An exact decimal with up to six places.
pub type Millionths = multiples.Millionths

// What a range's ends are rounded to multiples of, such as 1, 0.01 or 1000. It's above 0 and at
// most 1,000,000,000.
pub type Step = multiples.Step

// A step, or none to leave the ends unrounded. It's optional twice so that a `Step?`, whose none
// may be a refusal from `read_step` or `Step.of`, doesn't compile in its place.
pub type StepChoice = Step??

// Reads a step such as "0.01". Returns none unless it's above 0 and at most 1,000,000,000, with up
// to six decimal places.
pub fn read_step(text: Str) -> Step? { Step.of(try Millionths.read(text)) }

// Both ends move outward. The nearer multiple might drop outcomes that the coverage counts on.
internal inline fn Range.rounded_to(self, step_multiples: Multiples?) -> Range {
  allowed = step_multiples else return self
  Range { low: allowed.round_down(@low), high: allowed.round_up(@high) }
}
